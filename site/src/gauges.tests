import test_tabs { BrowserTab, css, wait }
import ./player { Tint, open_crevice, press_after, pull_gauge, text_of, tinted_text }

with test_tabs

fn gauges(tab: BrowserTab) -> List<Text> {
  ["#pull", "#reach", "#knots"].map(id => text_of(tab, id))
}

test "the gauges follow two well-timed knots, which pry the crab loose" {
  set_time_limit(2m)
  tab = open_crevice("Two Ledges")
  expect gauges(tab) == ["0 of 2", "room for 3 knots", "0 par 5"]
  press_after(tab, [1800ms])
  expect gauges(tab) == ["1 of 2", "room for 2 knots", "1 par 5"]
  press_after(tab, [1300ms])
  expect gauges(tab) == ["2 of 2", "room for 1 knot", "2 par 5"]
  expect tab.count(css(".segments i")) == 64 and tab.count(css(".segments .knotted")) == 16
  wait(1400ms)
  expect text_of(tab, ".report") == "Crunch! The crab came loose."
  expect text_of(tab, "#pull") == "0 of 1"
}

test "one knot isn't enough for the crab, and the page says so" {
  set_time_limit(2m)
  tab = open_crevice("Two Ledges")
  press_after(tab, [1800ms])
  wait(2600ms)

  // During the grip, the gauge shows the pull of the moment and not that of the next bite.
  expect text_of(tab, "#pull") == "1 of 2"
  wait(600ms)
  expect text_of(tab, "#pull") == "0 of 2"
  expect text_of(tab, ".report") == "Not enough: the knots pulled 1, and this takes 2."
}

test "a knot that reaches its ledge during the grip is shown to win, from its press to the meal" {
  set_time_limit(2m)
  tab = open_crevice("First Bite")
  press_after(tab, [2750ms])
  for _ in 0..33 {
    expect pull_gauge(tab) == ("1 of 1", :green)
    wait(50ms)
  }

  expect text_of(tab, ".report") == ""
  wait(50ms)
  expect text_of(tab, ".report") == "Snap! The shrimp came loose."
}

test "a knot that's too late for the whole grip is shown to miss" {
  set_time_limit(2m)
  tab = open_crevice("First Bite")
  press_after(tab, [3200ms])
  expect pull_gauge(tab) == ("0 of 1", :plain)
}

test "two knots turn the gauge green only if they brace at the same moment" {
  set_time_limit(2m)
  (first, shown) = each((1700ms, ("2 of 2", Tint.green)), (1500ms, ("1 of 2", Tint.plain)))
  tab = open_crevice("Two Ledges")
  press_after(tab, [first, 3450ms - first])
  expect pull_gauge(tab) == shown
  wait(850ms)
  expect pull_gauge(tab) == shown
}

test "the gauge is red, and says ouch, when there's pull enough but the jaws will flinch" {
  set_time_limit(2m)
  tab = open_crevice("Thorny Queue")
  press_after(tab, [1800ms, 400ms, 400ms])
  wait(1900ms)
  shown = pull_gauge(tab)
  wait(550ms)
  expect text_of(tab, ".report") == "Ouch! A knot was on an urchin."
  expect shown == ("2 of 2 ouch", :red)
}

test "an urchin during the grip turns the gauge red, unless the meal comes first" {
  set_time_limit(2m)
  is_helped = each(false, true)
  tab = open_crevice("Urchin Alley")
  wait(2100ms)
  if is_helped { tab.press("space") }
  press_after(tab, [900ms])
  expect pull_gauge(tab) == if is_helped { ("1 of 1", :green) } else { ("0 of 1 ouch", :red) }
}

test "a fourth knot leaves the jaws short, although two are braced" {
  set_time_limit(2m)
  tab = open_crevice("Two Ledges")
  press_after(tab, [1800ms, 600ms, 700ms])
  expect gauges(tab) == ["2 of 2", "at full stretch", "3 par 5"]
  press_after(tab, [600ms])
  expect gauges(tab) == ["2 of 2 short", "1 knot too many", "4 par 5"]
  wait(800ms)
  expect text_of(tab, ".report") == "Too many knots! The jaws fell short."
}

test "during a grip, the reach doesn't offer room for a knot that would drag the jaws off" {
  set_time_limit(2m)
  tab = open_crevice("Two Ledges")
  press_after(tab, [1800ms, 700ms, 1300ms])
  wait(500ms)
  shown = gauges(tab)
  tab.press("space")
  expect text_of(tab, ".report") == "That knot dragged the jaws off."
  expect shown == ["1 of 2", "at full stretch", "3 par 5"]
}

test "the button and the canvas each tie one knot, and a held key doesn't repeat" {
  set_time_limit(2m)
  tab = open_crevice("Two Ledges")
  tab.point_at("Tie a knot", 20.0, 10.0)
  tab.pointer_down()
  wait(1s)
  tab.pointer_up()
  expect text_of(tab, "#knots") == "1 par 5"
  tab.click(css("canvas"))
  wait(1s)
  tab.key_down("space")
  wait(1s)
  tab.key_repeat("space")
  tab.key_up("space")
  expect text_of(tab, "#knots") == "3 par 5"
}

test "the tie button works from the keyboard" {
  tab = open_crevice("Two Ledges")
  tab.press_in("Tie a knot", "enter")
  expect text_of(tab, "#knots") == "1 par 5"
}

test "the pull is green only while the bite will win, and both gauges go red once it's too short" {
  set_time_limit(2m)
  tab = open_crevice("Two Ledges")
  var seen = List<(Tint, Int)>()
  for time in [1800ms, 600ms, 700ms, 600ms] {
    press_after(tab, [time])
    seen.push((pull_gauge(tab).1, tab.count(css("#reach.bad"))))
  }

  expect seen == [(:plain, 0), (:plain, 0), (:green, 0), (:red, 1)]
}

test "the gauge of segments runs from the tail to the head" {
  tab = open_crevice("Two Ledges")
  press_after(tab, [0s])
  expect tab.count(css(".segments .knotted:nth-child(-n + 8)")) == 8
}

fn both_bites(tab: BrowserTab) -> List<(Text, Tint)> {
  [pull_gauge(tab), tinted_text(tab, "#then")].filter(((text, _)) => text != "")
}

const cracked = "The clam cracked! Pull as hard on the very next bite."
const freed = "Pop! The clam came loose."
const shut_by_no_pull = "No knot was braced while the jaws held on. The clam shut."

// Waits for the last frame before a report, and then for the frame that brings it.
fn expect_report_after(tab: BrowserTab, time: Duration, report: Str) {
  wait(time - 50ms)
  expect text_of(tab, ".report") != report
  wait(50ms)
  expect text_of(tab, ".report") == report
}

// The page's clock is 0.2 seconds ahead of the hunt's after the first meal, but not after a crack.
test "in The Clam Bed, one knot frees the first clam, and three more the second" {
  set_time_limit(2m)
  tab = open_crevice("The Clam Bed")
  press_after(tab, [2s])
  expect both_bites(tab) == [("1 of 1 crack", :green), ("then 1 of 1", :green)]
  expect_report_after(tab, 850ms, cracked)
  expect both_bites(tab) == [("1 of 1", :green)] and tab.count(css(".report .good")) == 1
  expect_report_after(tab, 2200ms, freed)

  press_after(tab, [1150ms, 1100ms])
  expect both_bites(tab) == [("2 of 2 crack", :green), ("then 1 of 2", :plain)]
  expect_report_after(tab, 750ms, cracked)
  expect tab.stored(:local, "progress") is none
  press_after(tab, [1450ms])
  expect_report_after(tab, 750ms, freed)
  wait(1500ms)
  expect text_of(tab, ".result p") == "You tied 4 knots, and kept to par."
  expect tab.name_of(css(".result .pearls")) == "3 of 3 pearls"
}

test "a clam that's cracked from the middle ledge takes a second knot, or else it shuts" {
  set_time_limit(2m)
  is_followed = each(true, false)
  tab = open_crevice("The Clam Bed")
  press_after(tab, [1s])
  expect both_bites(tab) == [("1 of 1 crack", :green), ("then 0 of 1", :plain)]
  expect_report_after(tab, 1850ms, cracked)
  if is_followed {
    press_after(tab, [1450ms])
    expect_report_after(tab, 750ms, freed)
  } else {
    expect_report_after(tab, 2550ms, shut_by_no_pull)
    press_after(tab, [1100ms])
    expect_report_after(tab, 750ms, cracked)
    expect_report_after(tab, 2200ms, freed)
  }
}

test "the following bite is red, and says ouch, when the cracking knot will meet an urchin" {
  set_time_limit(2m)
  tab = open_crevice("Second Thoughts")
  press_after(tab, [1200ms])
  expect both_bites(tab) == [("1 of 1 crack", :green), ("then 0 of 1 ouch", :red)]
  wait(3700ms)
  expect text_of(tab, ".report") == "Ouch! A knot was on an urchin. The clam shut."
}

test "a clam shuts when the jaws fall short, and when they hold it with no knots" {
  set_time_limit(2m)
  tab = open_crevice("The Clam Bed")
  press_after(tab, [2s, 1200ms, 550ms, 550ms])
  expect text_of(tab, ".report") == cracked and both_bites(tab) == [("3 of 1 short", :red)]
  expect_report_after(tab, 700ms, "Too many knots! The jaws fell short. The clam shut.")
  expect_report_after(tab, 2250ms, cracked)
  expect_report_after(tab, 2550ms, shut_by_no_pull)
}

test "in Twin Gaps, a knot in each gap wins the crab" {
  set_time_limit(2m)
  tab = open_crevice("Twin Gaps")
  press_after(tab, [1650ms, 2450ms])
  expect pull_gauge(tab) == ("2 of 2", :green)
  expect_report_after(tab, 2350ms, "Crunch! The crab came loose.")
  expect text_of(tab, "#knots") == "2 par 7"
}

test "six knots take 48 of the 64 segments, and a seventh press finds the body full" {
  set_time_limit(2m)
  tab = open_crevice("Two Ledges")
  press_after(tab, [0s, 500ms, 500ms, 500ms, 500ms, 500ms])
  expect text_of(tab, "#knots") == "6 par 5"
  expect tab.count(css(".segments i")) == 64 and tab.count(css(".segments .knotted")) == 48
  press_after(tab, [500ms])
  wait(1s)
  expect text_of(tab, "#knots") == "6 par 5"
}

test "a press at full stretch drags the jaws off a cracked clam, which shuts" {
  set_time_limit(2m)
  tab = open_crevice("The Clam Bed")
  press_after(tab, [1s, 1700ms])
  expect_report_after(tab, 150ms, cracked)
  press_after(tab, [1050ms, 800ms])
  wait(400ms)
  expect pull_gauge(tab) == ("1 of 1", :green) and text_of(tab, "#reach") == "at full stretch"
  tab.press("space")
  expect text_of(tab, ".report") == "That knot dragged the jaws off. The clam shut."
  expect text_of(tab, "#knots") == "5 par 4"
}
