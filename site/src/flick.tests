// The flick, as it's played on the page.
import test_tabs { BrowserTab, becomes_true, css, wait }
import ./listener { SilentSpeaker, heard }
import ./player {
  click_from, open_crevice, open_page, open_run, press_after, pull_gauge, run_out_of_knots,
  spend_seven_knots, text_of,
}
import ./sound { Speaker }

with test_tabs, Speaker = SilentSpeaker {}

// Where each flick so far has moved its knot from, and to.
fn flicks() -> List<(Int, Int)> {
  heard().filter_map(cue => if cue is :flicked(from, to) { (from, to) } else { none })
}

fn flick_after(tab: BrowserTab, time: Duration) {
  wait(time)
  tab.press("f")
}

// This aims at the button through what's round it, which works while it's disabled too.
fn click_on_flick(tab: BrowserTab) { click_from(tab, ".shield", 40.0, 15.0) }

test "in First Bite, a flick turns the gauge green at once, and wins the shrimp with one knot" {
  set_time_limit(2m)
  tab = open_crevice("First Bite")
  expect tab.is_disabled("Flick")
  press_after(tab, [3200ms])
  expect pull_gauge(tab) == ("0 of 1", :plain) and tab.is_enabled("Flick")
  flick_after(tab, 400ms)
  expect pull_gauge(tab) == ("1 of 1", :green) and tab.is_disabled("Flick")
  flick_after(tab, 200ms)
  expect flicks() == [(560, 1060)]
  wait(500ms)
  expect text_of(tab, ".report") == ""
  wait(50ms)
  expect text_of(tab, ".report") == "Snap! The shrimp came loose."
  expect text_of(tab, "#knots") == "1 par 2"
}

test "in Two Ledges, two flicked knots win the crab" {
  set_time_limit(2m)
  tab = open_crevice("Two Ledges")
  press_after(tab, [2200ms])
  flick_after(tab, 200ms)
  press_after(tab, [1500ms])
  flick_after(tab, 100ms)
  expect flicks() == [(400, 900), (300, 800)] and pull_gauge(tab) == ("2 of 2", :green)
  wait(400ms)
  expect text_of(tab, ".report") == "Crunch! The crab came loose."
}

test "in The Squeeze, a flick into the gap wins the grip, and F does nothing during a jam" {
  set_time_limit(2m)
  tab = open_crevice("The Squeeze")
  press_after(tab, [3500ms])
  flick_after(tab, 1700ms)
  wait(50ms)
  expect text_of(tab, ".report") == "Gulp! The fish came loose."
  tab.press("r")
  press_after(tab, [2s])
  flick_after(tab, 2500ms)
  expect tab.is_disabled("Flick")
  flick_after(tab, 1100ms)
  expect flicks() == [(1900, 2200), (2400, 2900)]
}

test "in Thorny Queue, a flick onto the urchin makes the jaws flinch" {
  set_time_limit(2m)
  tab = open_crevice("Thorny Queue")
  press_after(tab, [4s])
  flick_after(tab, 1100ms)
  expect flicks() == [(1520, 2020)]
  expect text_of(tab, ".report") == "Ouch! A knot was on an urchin."
}

test "in The Clam Bed, one flicked knot cracks the clam and frees it" {
  set_time_limit(2m)
  tab = open_crevice("The Clam Bed")
  press_after(tab, [2750ms])
  expect pull_gauge(tab) == ("0 of 1", :plain)
  flick_after(tab, 150ms)
  expect flicks() == [(350, 850)]
  expect pull_gauge(tab) == ("1 of 1 crack", :green) and text_of(tab, "#then.good") == "then 1 of 1"
  wait(50ms)
  expect text_of(tab, ".report") == "The clam cracked! Pull as hard on the very next bite."
  wait(2100ms)
  expect text_of(tab, ".report") == "Pop! The clam came loose."
  expect text_of(tab, "#knots") == "1 par 4"
}

test "a flick goes as far in the flood as in the ebb" {
  set_time_limit(2m)
  tab = open_crevice("Turn of the Tide")
  tab.press("space")
  flick_after(tab, 1s)
  tab.press("r")
  press_after(tab, [3s])
  flick_after(tab, 1s)
  expect flicks() == [(1600, 2100), (800, 1300)]
}

test "F does nothing once the knot is on the neck" {
  set_time_limit(2m)
  tab = open_crevice("Two Ledges")
  tab.press("space")
  flick_after(tab, 3500ms)
  expect flicks() == [] and tab.is_disabled("Flick")
}

test "a run's last knot can be flicked, though no more can be tied" {
  set_time_limit(2m)
  tab = open_run()
  spend_seven_knots(tab)
  expect becomes_true(8s, () => tab.count(css(".segments .knotted")) == 0)
  tab.press("space")
  expect tab.is_disabled("Tie a knot") and text_of(tab, "#knots") == "0 (0 spare)"
  tab.click("Flick")
  expect flicks() == [(200, 700)] and text_of(tab, "#knots") == "0 (0 spare)"
}

test "F and the button do nothing in Show me, which plays on" {
  set_time_limit(2m)
  tab = open_crevice("First Bite")
  tab.press("s")
  flick_after(tab, 3500ms)
  click_on_flick(tab)
  expect tab.is_disabled("Flick") and text_of(tab, "#knots") == "1 par 2"
  wait(2s)
  expect flicks() == [] and tab.is_visible("Let me try")
  expect text_of(tab, ".report") == "Snap! The shrimp came loose."
}

test "F doesn't leave the title" {
  tab = open_page()
  flick_after(tab, 2s)
  expect tab.is_visible("Start hunting") and tab.count(css("#flick")) == 0
}

test "F does nothing behind a dialog, and the knot still has its flick afterward" {
  key = each("m", "?")
  tab = open_crevice("Two Ledges")
  for next in ["space", key, "f"] { tab.press(next) }
  expect tab.count(css("#flick:disabled")) == 1
  tab.press("escape")
  wait(100ms)
  expect flicks() == []
  tab.press("f")
  expect flicks() == [(300, 800)]
}

test "holding F down flicks once, and not the next knot too" {
  tab = open_crevice("Two Ledges")
  tab.press("space")
  tab.key_down("f")
  wait(500ms)
  tab.click("Tie a knot")
  tab.key_repeat("f")
  tab.key_up("f")
  expect flicks() == [(200, 700)] and tab.is_enabled("Flick")
}

test "the button flicks as it goes down, and not again as it comes up" {
  tab = open_crevice("Two Ledges")
  tab.press("space")
  tab.right_click("Flick")
  expect flicks() == []
  tab.point_at("Flick", 32.0, 15.0)
  tab.pointer_down()
  expect flicks() == [(200, 700)]
  press_after(tab, [500ms])
  tab.pointer_up()
  expect flicks().size == 1 and tab.is_enabled("Flick") and text_of(tab, "#knots") == "2 par 5"
}

test "a click or a tap on the disabled button doesn't go through and tie a knot" {
  tab = open_crevice("Two Ledges")
  click_on_flick(tab)
  expect text_of(tab, "#knots") == "0 par 5"
  tab.tap("Tie a knot")
  tab.tap("Flick")
  tab.tap(css(".shield"))
  expect flicks() == [(200, 700)] and text_of(tab, "#knots") == "1 par 5"
}

test "a click on the disabled button leaves the focus on a result" {
  set_time_limit(2m)
  tab = open_run()
  run_out_of_knots(tab)
  click_on_flick(tab)
  expect tab.is_focused("Hunt again")
}

test "the button works from the keyboard, and the keys still work once it's disabled" {
  tab = open_crevice("Two Ledges")
  tab.press("space")
  tab.press_in("Flick", "enter")
  press_after(tab, [500ms])
  tab.press("f")
  expect flicks() == [(200, 700), (200, 700)] and text_of(tab, "#knots") == "2 par 5"
}
