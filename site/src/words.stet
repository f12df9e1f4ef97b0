// What the page says about how the hunt is going.
import ./rules/crevice { Prey }
import ./rules/report { Report }
import ./rules/verdict { Ending }

pub fn report_text(report: Report) -> Text {
  match report {
    :too_weak(0, _) => "No knot was braced while the jaws held on."
    :too_weak(pull, needed) => "Not enough: the knots pulled {pull}, and this takes {needed}."
    :fell_short => "Too many knots! The jaws fell short."
    :flinched => "Ouch! A knot was on an urchin."
    :pulled_off => "That knot dragged the jaws off."
    :cracked => "The clam cracked! Pull as hard on the very next bite."
    :clam_shut(why) => "{report_text(why)} The clam shut."
    :ate(prey) => "{exclamation(prey)} The {prey.name} came loose."
  }
}

table exclamation(prey: Prey) -> Str {
  :shrimp  => "Snap!"
  :fish    => "Gulp!"
  :crab    => "Crunch!"
  :octopus => "Slurp!"
  :lobster => "Crack!"
  :clam    => "Pop!"
}

// What the pull gauge adds, so that its color isn't the only sign of a crack or a spoiled bite.
pub table ending_text(ending: Ending) -> Str? {
  :pried or :too_weak => none
  :cracked            => "crack"
  :fell_short         => "short"
  :flinched           => "ouch"
}

// `spare` is how many more knots the eel could have in it and still reach its morsel.
pub fn reach_text(spare: Int) -> Text {
  if spare < 0 { return "{(-spare).with_noun("knot", "knots")} too many" }
  if spare == 0 { "at full stretch" } else { "room for {spare.with_noun("knot", "knots")}" }
}
