// In any window, the words and panels keep clear of the hunt and of each other.
import random { Rng }
import test_tabs { BoundingBox, BrowserTab, becomes_true, css, wait }
import ./fit_checks {
  camera_of, expect_a_tidy_small_screen, expect_gauges_apart, expect_nothing_covered, on_screen,
}
import ./picture/layout { Layout }
import ./picture/vector { xy }
import ./player { Card, open_card, open_crevice, open_page, open_run, press_after, text_of }
import ./rules/crevice { Crevice }
import ./rules/open_reef { Run }
import ./rules/playing { crevice_named }
import ./rules/reef { levels }

with test_tabs

const the_clam_bed = crevice_named("The Clam Bed")
const mother_of_pearl = crevice_named("Mother of Pearl")

// The other checks work out where a morsel is. This one sees a clam's pale purple shell there.
fn expect_a_clam(tab: BrowserTab, crevice: Crevice, index: Int) {
  layout = Layout(crevice, 0)
  camera = camera_of(tab, layout)
  for y in [-12.0, 12.0] {
    expect [0.0, 8.0, 16.0, 24.0].any(x => {
      at = on_screen(camera, layout.morsels[index] + xy(x, y))
      color = tab.color_at(css("canvas"), at.x, at.y)
      color.b > 140 and color.b > color.r > color.g
    })
  }
}

test "on a phone that's held sideways, Mother of Pearl's last clam is clear" {
  set_time_limit(2m)
  tab = open_crevice("Mother of Pearl", is_touch_screen: each(false, true))
  tab.set_frame_rate(4)
  tab.press("s")
  expect becomes_true(30s, () => text_of(tab, ".report") == "Crack! The lobster came loose.")
  wait(500ms)
  for (width, height) in [(480, 320), (568, 320), (667, 331), (844, 340)] {
    tab.resize(width, height)
    wait(250ms)
    expect_a_clam(tab, mother_of_pearl, 2)
    expect_nothing_covered(tab, mother_of_pearl)
  }
}

// The page's clock is 0.2 seconds ahead of the hunt's after the first meal.
test "at 480 by 320, the word on a bite is clear of the second clam" {
  set_time_limit(2m)
  tab = open_crevice("The Clam Bed")
  tab.resize(480, 320)
  press_after(tab, [2s, 4200ms, 1100ms])
  wait(3350ms)
  expect text_of(tab, ".report")
    == "Not enough: the knots pulled 1, and this takes 2. The clam shut."
  expect_a_clam(tab, the_clam_bed, 1)
  expect_nothing_covered(tab, the_clam_bed)
}

test "at 320 by 480 on a touch screen, the word on a bite is clear of the gauges" {
  set_time_limit(2m)
  tab = open_crevice("The Clam Bed", is_touch_screen: true)
  tab.resize(320, 480)
  press_after(tab, [1s, 5500ms])
  wait(100ms)
  expect [".report", "#pull", "#then", "#reach"].map(it => text_of(tab, it)) == [
    "No knot was braced while the jaws held on. The clam shut.",
    "1 of 1 crack",
    "then 1 of 1",
    "room for 2 knots",
  ]

  expect_a_clam(tab, the_clam_bed, 0)
  expect_nothing_covered(tab, the_clam_bed)
}

// The two smallest windows, and then some that are drawn, with more of them small than large.
fn windows(edit rng: Rng, drawn: Int) -> List<(Int, Int)> {
  var sizes: List<(Int, Int)> = [(320, 480), (480, 320)]
  for _ in 0..drawn {
    (width, height) = sizes[rng.below(2)]
    most = [120, 400, 900][rng.below(3)]
    sizes.push((width + rng.below(most), height + rng.below(most)))
  }

  sizes
}

// Gives the room that's left for the picture in each window. It lets no time pass, so the page
// shows the same words in all of them.
fn expect_a_fit(tab: BrowserTab, crevice: Crevice, sizes: [(Int, Int)]) -> List<BoundingBox> {
  sizes.map(((width, height)) => {
    tab.resize(width, height)
    expect_nothing_covered(tab, crevice)
    tab.bounding_box(css("#room"))
  })
}

// The knot is tied too late to brace, so the first bite fails. The word on it mustn't move the
// picture.
fn expect_a_fit_before_and_after_a_bite(tab: BrowserTab, crevice: Crevice, edit rng: Rng) {
  var sizes = windows(edit rng, 2)
  rng.shuffle(edit sizes)
  room = expect_a_fit(tab, crevice, sizes[..1])[0]
  press_after(tab, [1500ms + 10ms * crevice.lull])
  expect becomes_true(2s, () => text_of(tab, ".report") != "")
  expect tab.bounding_box(css("#room")) == room
  expect_nothing_covered(tab, crevice)
  _ = expect_a_fit(tab, crevice, sizes[1..])
}

test "nothing is covered in any crevice, in any window, with its hint or the word on a bite" {
  set_time_limit(10m)
  is_touch_screen = each(false, true)
  var rng = random.new(if is_touch_screen { 1 } else { 2 })
  tab = open_page(is_touch_screen: is_touch_screen)
  tab.set_frame_rate(4)
  for level in levels {
    tab.press("m")
    tab.press_in(css(".crevice", showing: level.name), "enter")
    expect_a_fit_before_and_after_a_bite(tab, level.crevice, edit rng)
  }

  // A run's first morsels are in the same places, whatever its seed.
  tab.press("m")
  tab.press_in(css(".open-reef"), "enter")
  expect_a_fit_before_and_after_a_bite(tab, Run { seed: 0 }.level().crevice, edit rng)
}

test "nothing is covered in any window by the longest word on a bite, or by the following bite" {
  set_time_limit(5m)
  var rng = random.new(3)
  tab = open_crevice("The Clam Bed", is_touch_screen: each(false, true))
  press_after(tab, [2s, 4200ms, 1100ms, 3350ms])
  expect tab.has_text(css(".report"), "Not enough: the knots pulled 1, and this takes 2. The clam")
  sizes = windows(edit rng, 15)
  rooms = expect_a_fit(tab, the_clam_bed, sizes)
  tab.resize(480, 320)
  press_after(tab, [1100ms])
  expect tab.is_visible(css("#then")) and tab.is_visible(css(".report span"))
  expect expect_a_fit(tab, the_clam_bed, sizes) == rooms
}

test "a toolbar button's tip covers nothing either" {
  set_time_limit(3m)
  var rng = random.new(4)
  tab = open_crevice("Mother of Pearl")
  tab.set_frame_rate(4)
  for (width, height) in windows(edit rng, 4) {
    tab.resize(width, height)
    for button in ["Start over", "How to play"] {
      tab.hover(button)
      expect becomes_true(1s, () => tab.has_text(css("[role=tooltip]"), button))
      expect_nothing_covered(tab, mother_of_pearl)
    }
  }
}

test "a touch screen has no room for tips, so it shows none for the keyboard's focus" {
  is_touch_screen = each(false, true)
  tab = open_crevice("Mother of Pearl", is_touch_screen: is_touch_screen)
  tab.press_in("Sound", "tab")
  wait(500ms)
  expect tab.is_visible(css("[role=tooltip]")) == not is_touch_screen
}

// Six knots on the open reef give the longest words for the pull and the reach, beside a count with
// its spares.
fn open_the_gauges_longest_words(is_touch_screen: Bool = false) -> BrowserTab {
  tab = open_run(is_touch_screen: is_touch_screen)
  press_after(tab, [2800ms, 500ms, 500ms, 500ms, 500ms, 500ms])
  expect ["#pull", "#reach", "#knots"].map(it => text_of(tab, it))
    == ["2 of 1 short", "4 knots too many", "2 (2 spare)"]
  tab
}

test "at any width, each gauge's words stay clear of the next gauge and inside the window" {
  set_time_limit(4m)
  tab = open_the_gauges_longest_words()

  // The dialog stops the game, which keeps those words up.
  tab.press("?")
  for width in 320..=800 by 5 { expect_gauges_apart(tab, width) }
}

test "the gauges' words stay apart on a small phone, with room for knots and with an ouch" {
  set_time_limit(2m)
  tab = open_crevice("Thorny Queue")
  expect text_of(tab, "#reach") == "room for 3 knots"
  expect_gauges_apart(tab, 320)
  press_after(tab, [1800ms, 400ms, 400ms])
  expect text_of(tab, "#pull") == "2 of 2 ouch"
  expect_gauges_apart(tab, 320)
}

// The buttons move beside the gauges at 480 pixels, and the words grow at 577 and 705. Those are
// just past slim, snug and narrow in style.css.
test "the gauges' longest words fit beside the buttons, on a phone that's held sideways" {
  set_time_limit(2m)
  tab = open_the_gauges_longest_words(is_touch_screen: each(false, true))
  for width in [480, 576, 577, 704, 705] {
    _ = expect_a_fit(tab, Run { seed: 0 }.level().crevice, [(width, 320)])
    expect [".reach dt", "#tie", "#flick"].all(it => not tab.overflows_horizontally(css(it)))
  }
}

// The page's clock is 0.2 seconds ahead of the hunt's after the meal.
test "the word on a bite is above the eel from 896 by 704, and else in the hint's place" {
  set_time_limit(2m)
  (width, height, is_above) = each((896, 704, true), (895, 704, false), (896, 703, false))
  tab = open_crevice("First Bite")
  press_after(tab, [2100ms])
  wait(3s)
  tab.resize(width, height)
  for time in [100ms, 2600ms] {
    wait(time)
    expect text_of(tab, ".report") == "Snap! The shrimp came loose."
    (words, room) = (tab.bounding_box(css(".report span")), tab.bounding_box(css("#room")))
    expect if is_above { words.y + words.height <= room.y } else { words.y >= room.y + room.height }
    expect tab.is_visible(css(".hint")) == is_above
  }

  wait(200ms)
  expect text_of(tab, ".report") == "" and text_of(tab, ".hint").starts_with("A glimmer slides")
}

test "at 320 by 480, the map scrolls to every crevice, and each has room for its morsels" {
  set_time_limit(3m)
  tab = open_page()
  tab.resize(320, 480)
  for level in levels {
    tab.press("m")
    choice = css(".crevice", showing: level.name)
    tab.scroll_by(css("dialog"), 0.0, tab.bounding_box(choice).y - 200.0)
    box = tab.bounding_box(choice)
    expect 0.0 < box.y < 480.0 - box.height
    tab.click(choice)
    expect text_of(tab, "h1") == level.name
    expect_a_tidy_small_screen(tab, level.crevice)

    // The next choice is scrolled to the same spot, so it mustn't look like a double click.
    wait(600ms)
  }
}

test "at 320 by 480, there's room for the tide's sign, a crack, the following bite and a report" {
  set_time_limit(2m)
  tab = open_crevice("The Waiting Room")
  crevice = crevice_named("The Waiting Room")
  tab.resize(320, 480)
  press_after(tab, [1400ms])
  expect ["#tide", "#pull", "#then"].map(id => text_of(tab, id))
    == ["flood", "1 of 1 crack", "then 1 of 1"]
  expect_a_tidy_small_screen(tab, crevice)
  press_after(tab, [4550ms, 900ms])
  expect ["#tide", "#pull", "#then"].map(id => text_of(tab, id))
    == ["ebb", "2 of 2 crack", "then 2 of 2"]
  expect text_of(tab, ".report") == "Pop! The clam came loose."
  expect_a_tidy_small_screen(tab, crevice)
}

test "at 320 by 480, there's room for an ouch at the following bite, and for the word on it" {
  set_time_limit(2m)
  tab = open_crevice("Second Thoughts")
  crevice = crevice_named("Second Thoughts")
  tab.resize(320, 480)
  press_after(tab, [1200ms])
  expect text_of(tab, "#then") == "then 0 of 1 ouch"
  expect_a_tidy_small_screen(tab, crevice)
  wait(3700ms)
  expect text_of(tab, ".report") == "Ouch! A knot was on an urchin. The clam shut."
  expect_a_tidy_small_screen(tab, crevice)
}

test "at 320 by 480, there's room for Let me try" {
  tab = open_crevice("First Bite")
  tab.resize(320, 480)
  tab.press("s")
  wait(3500ms)
  expect tab.is_visible("Let me try")
  expect_a_tidy_small_screen(tab, crevice_named("First Bite"))
}

test "at 320 by 480, a card's buttons are inside it" {
  set_time_limit(2m)
  tab = open_card(each(Card.cleared, Card.spent))
  tab.resize(320, 480)
  card = tab.bounding_box(css(".result"))
  buttons = tab.bounding_boxes(css(".result button"))
  expect buttons.size == 2 and buttons.all(box => card.x < box.x < card.x + card.width - box.width)
}

test "the page fits a phone either way up, and a tap ties a knot" {
  tab = open_crevice("Two Ledges")
  for (width, height) in [(360, 740), (740, 360)] {
    tab.resize(width, height)
    wait(500ms)
    expect_nothing_covered(tab, crevice_named("Two Ledges"))
    tab.tap(css("canvas"))
  }

  expect text_of(tab, "#knots") == "2 par 5"
}
