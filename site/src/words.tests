test report_text {
  :too_weak(0, 2)       => "No knot was braced while the jaws held on."
  :too_weak(1, 3)       => "Not enough: the knots pulled 1, and this takes 3."
  :fell_short           => "Too many knots! The jaws fell short."
  :flinched             => "Ouch! A knot was on an urchin."
  :pulled_off           => "That knot dragged the jaws off."
  :ate(:lobster)        => "Crack! The lobster came loose."
  :ate(:clam)           => "Pop! The clam came loose."
  :cracked              => "The clam cracked! Pull as hard on the very next bite."
  :clam_shut(:flinched) => "Ouch! A knot was on an urchin. The clam shut."
}
