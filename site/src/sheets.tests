import test_tabs { BrowserTab, css, wait }
import ./player {
  click_from, open_crevice, open_page, open_run, open_run_with_a_meal, press_after, text_of,
}

with test_tabs

test "the map shows each crevice's pearls, and dives into any of them" {
  tab = open_page(progress: `{"pearls":[3,0,2,1]}`)
  tab.click("Reef map")
  expect text_of(tab, "#total") == "You have 6 of 54 pearls. Dive in anywhere."
  expect tab.count(css(".crevice")) == 18
  expect [1, 2, 3, 4].map(n => tab.count(css(".waters-lagoon .crevice:nth-child({n}) .won")))
    == [3, 0, 2, 1]
  tab.click(css(".crevice span", text: "7. The Staircase"))
  expect tab.count(css("dialog")) == 0
  expect text_of(tab, "header p") == "The Drop-off · 7 of 18"
    and text_of(tab, "h1") == "The Staircase"
}

test "the game waits while a dialog is open, and Space doesn't reach the eel" {
  set_time_limit(2m)
  tab = open_crevice("Two Ledges")
  press_after(tab, [1800ms])
  tab.press("?")
  tab.focus("Show the glimmer")
  press_after(tab, [3s])
  tab.press("escape")
  press_after(tab, [1300ms])
  wait(1400ms)
  expect text_of(tab, ".report") == "Crunch! The crab came loose."
  expect text_of(tab, "#knots") == "2 par 5"
}

test "the game waits behind the map too" {
  set_time_limit(2m)
  tab = open_crevice("Two Ledges")
  press_after(tab, [1800ms])
  tab.press("m")
  wait(3s)
  tab.press("escape")
  press_after(tab, [1300ms])
  wait(1400ms)
  expect text_of(tab, ".report") == "Crunch! The crab came loose."
}

test "Space ties a knot, and doesn't press the toolbar's button again" {
  tab = open_crevice("Two Ledges")
  press_after(tab, [0s, 500ms])
  tab.press_in("Start over", "enter")
  expect tab.is_focused("Start over") and text_of(tab, "#knots") == "0 par 5"
  press_after(tab, [1200ms])
  expect text_of(tab, "#knots") == "1 par 5"
}

test "a demonstration plays the crevice, wins no pearls, and hands it back" {
  set_time_limit(2m)
  tab = open_page()
  tab.set_frame_rate(4)
  tab.click("Start hunting")
  tab.click("Show me")
  wait(6s)
  expect text_of(tab, ".report") == "Snap! The shrimp came loose."
  wait(7s)
  expect tab.is_visible("Tie a knot") and text_of(tab, "#knots") == "0 par 2"
  expect tab.stored(:local, "progress") is none

  tab.press("s")
  tab.click("Let me try")
  expect tab.is_visible("Tie a knot") and text_of(tab, "#knots") == "0 par 2"
}

test "a demonstration is of the crevice that the player is in" {
  tab = open_crevice("Two Ledges")
  tab.press("s")
  expect tab.is_visible("Let me try") and text_of(tab, "h1") == "Two Ledges"
}

test "the help says what a red glimmer means" {
  tab = open_page()
  tab.press("?")
  expect tab.has_text(css("dialog li"), "Red means that the jaws wouldn’t take hold with that knot")
}

test "the help explains tides and clams" {
  tab = open_page()
  tab.press("?")
  expect tab.has_text(
    css("dialog ol"),
    "faster for two seconds of flood, and slower for two of ebb",
  )
  expect tab.has_text(css("dialog ol"), "One good bite only cracks it")
}

test "the help explains the flick, and lists its key" {
  tab = open_page()
  tab.press("?")
  expect tab.has_text(css("dialog ol"), "F or the Flick button sends your newest knot 5 segments")
  expect tab.has_text(css("dialog dl"), "Flick")
}

test "Show me cracks and frees a clam in a tide" {
  set_time_limit(2m)
  tab = open_crevice("The Waiting Room")
  tab.set_frame_rate(4)
  tab.click("Show me")
  wait(6s)
  expect text_of(tab, ".report") == "Pop! The clam came loose."
    and text_of(tab, "#knots") == "1 par 5"
}

fn run_so_far(tab: BrowserTab) -> (Text, Text) {
  (text_of(tab, "header p"), text_of(tab, "#knots"))
}

fn is_asking(tab: BrowserTab) -> Bool { text_of(tab, "dialog h2") == "End this run?" }

test "R asks before it ends a run that has eaten, and Space keeps that run" {
  set_time_limit(2m)
  tab = open_run_with_a_meal()
  tab.press("space")
  tab.press("r")
  expect run_so_far(tab) == ("The Open Reef · 1 eaten", "6 (5 spare)")
  expect is_asking(tab) and tab.is_focused("Keep hunting")
  expect text_of(tab, "dialog p") == "You’ve eaten 1 morsel on this run."

  // In five seconds, the new knot would have rolled right off the eel.
  tab.press("r")
  wait(5s)
  expect is_asking(tab) and tab.count(css(".segments .knotted:nth-child(-n + 8)")) == 8
  tab.press("space")
  expect tab.count(css("dialog")) == 0
  wait(1s)
  expect run_so_far(tab) == ("The Open Reef · 1 eaten", "6 (5 spare)")
  expect tab.count(css(".segments .knotted:nth-child(-n + 8)")) == 0
  tab.press("space")
  expect text_of(tab, "#knots") == "5 (5 spare)"
}

// This finds the keys, the buttons and the map's choices on the page, so it covers any that are
// added.
test "no key, button or choice on the map loses a run that has eaten, if the player backs out" {
  set_time_limit(2m)
  tab = open_run_with_a_meal()
  before = run_so_far(tab)
  keys = commands.all.map(command => Text(command.keys)).filter(key => key != "space")
  for first in keys {
    for second in keys {
      tab.press(first)
      tab.press(second)
      tab.press("escape")
      expect run_so_far(tab) == before
    }
  }

  for button in 1..=tab.count(css("nav button")) {
    tab.click(css("nav button:nth-of-type({button})"))
    tab.press("escape")
    expect run_so_far(tab) == before and tab.count(css("dialog")) == 0
  }

  tab.press("m")
  for choice in tab.texts(css("dialog button > span:first-child")) {
    tab.click(css("dialog button", showing: choice))
    expect is_asking(tab) and tab.is_focused("Keep hunting")
    tab.press("escape")
    expect run_so_far(tab) == before and tab.count(css("dialog")) == 0
    tab.press("m")
  }
}

test "a choice on the map is taken once the run has been ended, and nothing asks in a crevice" {
  set_time_limit(2m)
  tab = open_run_with_a_meal()
  tab.press("m")
  tab.click(css(".crevice", showing: "Two Ledges"))
  tab.click("End the run")
  expect text_of(tab, "h1") == "Two Ledges" and tab.count(css("dialog")) == 0
  expect tab.stored(:local, "progress") == `{"pearls":[],"most_meals":1}`

  press_after(tab, [2800ms, 1300ms])
  wait(1400ms)
  expect text_of(tab, ".report") == "Crunch! The crab came loose."
  tab.press("r")
  expect text_of(tab, "#knots") == "0 par 5" and tab.count(css("dialog")) == 0
}

test "a run that has eaten nothing starts over at once" {
  tab = open_run()
  press_after(tab, [1100ms])
  expect text_of(tab, "#knots") == "7 (5 spare)"
  tab.press("r")
  expect text_of(tab, "#knots") == "8 (5 spare)" and tab.count(css("dialog")) == 0
}

test "only an answer closes the question, and a click on Keep hunting ties no knot" {
  set_time_limit(2m)
  tab = open_run_with_a_meal()
  tab.click("Start over")
  click_from(tab, "dialog", -100.0, 20.0)
  for key in ["r", "s", "m", "v", "?"] { tab.press(key) }
  expect is_asking(tab) and tab.is_focused("Keep hunting")
  tab.click("Keep hunting")
  wait(500ms)
  expect run_so_far(tab) == ("The Open Reef · 1 eaten", "7 (5 spare)")
  expect tab.count(css("dialog")) == 0 and tab.attribute("Sound", "aria-pressed") == "true"
}

// "End the run" appears under the pointer, where a crevice was.
test "a double click on the map doesn't end the run" {
  set_time_limit(2m)
  tab = open_run_with_a_meal()
  tab.press("r")
  button = tab.bounding_box("End the run")
  tab.press("escape")
  tab.press("m")
  map = tab.bounding_box(css("dialog"))
  tab.point_at(css("dialog"), button.x + 20.0 - map.x, button.y + 8.0 - map.y)
  tab.double_click(css("dialog"))
  expect is_asking(tab) and text_of(tab, "header p") == "The Open Reef · 1 eaten"
}
