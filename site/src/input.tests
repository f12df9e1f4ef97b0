// One click or tap does one thing, and the rest of a double click on a dialog does nothing.
import math { tau }
import random { Rng }
import test_tabs { BrowserTab, becomes_true, css, wait }
import ./picture/vector { Vector, heading, xy }
import ./player { open_crevice, open_page, open_run_with_a_meal, press_after, text_of }

with test_tabs

type Pointer = mouse | finger

fn middle_of(tab: BrowserTab, target: Str) -> Vector {
  box = tab.bounding_box(target)
  xy(box.x + box.width / 2.0, box.y + box.height / 2.0)
}

// These aim at a point of the window, whatever is there.
fn put_down(tab: BrowserTab, pointer: Pointer, at: Vector) {
  top = css(if tab.count(css("dialog")) > 0 { "dialog" } else { "html" })
  box = tab.bounding_box(top)
  if pointer == :finger {
    tab.finger_down(top, at.x - box.x, at.y - box.y)
  } else {
    tab.point_at(top, at.x - box.x, at.y - box.y)
    tab.pointer_down()
  }
}

fn lift(tab: BrowserTab, pointer: Pointer) {
  if pointer == :finger { tab.finger_up() } else { tab.pointer_up() }
}

fn click_at(tab: BrowserTab, pointer: Pointer, at: Vector) {
  put_down(tab, pointer, at)
  lift(tab, pointer)
}

fn double_click(tab: BrowserTab, pointer: Pointer, target: Str, gap: Duration) {
  at = middle_of(tab, target)
  click_at(tab, pointer, at)
  wait(gap)
  click_at(tab, pointer, at)
}

test "a double click or tap on Keep hunting costs the run no knot" {
  set_time_limit(2m)
  (pointer, width, height) = each((Pointer.mouse, 800, 540), (Pointer.finger, 390, 800))
  tab = open_run_with_a_meal()
  tab.resize(width, height)
  for gap in [50ms, 150ms, 450ms] {
    tab.press("r")
    double_click(tab, pointer, "Keep hunting", gap)
    wait(1s)
    expect tab.count(css("dialog")) == 0 and text_of(tab, "#knots") == "7 (5 spare)"
  }
}

test "a double click on Close ties no knot, and leaves the sound on" {
  set_time_limit(2m)
  (width, height) = each((1280, 720), (800, 540))
  tab = open_crevice("First Bite")
  tab.resize(width, height)
  for key in ["m", "?"] {
    tab.press(key)
    double_click(tab, :mouse, "Close", 150ms)
    wait(500ms)
    expect tab.count(css("dialog")) == 0 and text_of(tab, "#knots") == "0 par 2"
    expect tab.attribute("Sound", "aria-pressed") == "true"
  }
}

type NextPress = space | button | same_spot

test "after Close, Space and a click elsewhere work at once, and the same spot soon does" {
  set_time_limit(2m)
  next = each(NextPress.space, NextPress.button, NextPress.same_spot)
  tab = open_crevice("First Bite")
  tab.resize(1280, 720)
  tab.press("m")
  close = middle_of(tab, "Close")
  click_at(tab, :mouse, close)
  wait(if next == :same_spot { 600ms } else { 100ms })
  match next {
    :space => tab.press("space")
    :button => tab.click("Tie a knot")
    :same_spot => click_at(tab, :mouse, close)
  }

  expect text_of(tab, "#knots") == "1 par 2"
}

test "with no dialog, two quick clicks or taps on one spot tie two knots" {
  pointer = each(Pointer.mouse, Pointer.finger)
  tab = open_crevice("Two Ledges")
  double_click(tab, pointer, css("canvas"), 300ms)
  wait(200ms)
  expect text_of(tab, "#knots") == "2 par 5"
}

fn all_a_click_could_change(tab: BrowserTab) -> List<Text> {
  ["header hgroup", "dialog h2", "#tie", "#knots"].map(it => text_of(tab, it))
    + [tab.stored(:local, "settings") else ""]
}

// Closes the dialog with a click at `at`, and then clicks twice more, within half a second and 30
// pixels. The last click is held until that time is well over.
fn expect_no_echo(tab: BrowserTab, pointer: Pointer, at: Vector, edit rng: Rng) {
  asked = text_of(tab, "dialog h2")
  click_at(tab, pointer, at)
  expect text_of(tab, "dialog h2") != asked
  before = all_a_click_could_change(tab)
  for held in [0s, 600ms] {
    wait(1ms * rng.below(245))
    put_down(tab, pointer, at + heading(rng.float() * tau) * (rng.float() * 29.0))
    wait(held)
    lift(tab, pointer)
    expect all_a_click_could_change(tab) == before
  }
}

test "however a click or tap closes a dialog, those that follow it closely do nothing" {
  set_time_limit(3m)
  (pointer, width, height) = each((Pointer.mouse, 1280, 720), (Pointer.finger, 800, 540))
  var rng = random.new(width)
  tab = open_run_with_a_meal()
  tab.resize(width, height)
  for (key, button) in [
    ("m", "Close"),
    ("?", "Close"),
    ("m", css(".crevice", showing: "Long Reach")),
    ("m", css(".crevice", showing: "The Far Side")),
    ("r", "Keep hunting"),
    ("r", "End the run"),
    ("m", css(".crevice", showing: "Two Ledges")),
  ] {
    tab.press(key)
    expect_no_echo(tab, pointer, middle_of(tab, button), edit rng)
    tab.press("escape")
  }

  // A click outside closes a dialog too. It's tried over the water, and over each button that the
  // dialog leaves in sight.
  tab.resize(1280, 900)
  wait(1s)
  tab.press("space")
  for box in [tab.bounding_box(css("header h1"))] + tab.bounding_boxes(css("button")) {
    tab.press("m")
    expect not tab.bounding_box(css("dialog")).overlaps(box)
    expect_no_echo(tab, pointer, xy(box.x + box.width / 2.0, box.y + box.height / 2.0), edit rng)
  }
}

test "a click just past either limit ties a knot, and a dropped click doesn't extend the time" {
  set_time_limit(2m)
  pointer = each(Pointer.mouse, Pointer.finger)
  tab = open_run_with_a_meal()
  var left = 7
  for (shift, gap, cost) in [
    (xy(0.0, 30.0), 0ms, 0), (xy(0.0, 31.0), 0ms, 1), (xy(-22.0, -22.0), 0ms, 1),
    (xy(0.0, 0.0), 190ms, 0), (xy(0.0, 0.0), 210ms, 1),
  ] {
    tab.press("r")
    middle = middle_of(tab, "Keep hunting")
    at = xy(middle.x.round(), middle.y.round())
    click_at(tab, pointer, at)
    wait(300ms)
    click_at(tab, pointer, at)
    wait(gap)
    click_at(tab, pointer, at + shift)
    wait(600ms)
    left -= cost
    expect text_of(tab, "#knots") == "{left} ({min(left, 5)} spare)"
  }
}

test "a click that leaves a dialog open holds back no other, even if Escape then closes it" {
  tab = open_crevice("Two Ledges")
  tab.press("m")
  at = middle_of(tab, css("#total"))
  click_at(tab, :mouse, at)
  tab.press("escape")
  click_at(tab, :mouse, at)
  expect text_of(tab, "#knots") == "1 par 5"
}

fn open_title_on_a_phone() -> BrowserTab {
  tab = open_page(is_touch_screen: true)
  tab.resize(390, 664)
  tab
}

test "a tap on the title, just left of the toolbar, begins the player's own hunt" {
  x = each(260.0, 245.0)
  tab = open_title_on_a_phone()
  click_at(tab, :finger, xy(x, 30.0))
  expect ["h1", "#tie", "#knots"].map(it => text_of(tab, it))
    == ["First Bite", "Tie a knot", "0 par 2"]
}

test "a tap on the title's Reef map button opens the map" {
  tab = open_title_on_a_phone()
  tab.tap("Reef map")
  expect text_of(tab, "dialog h2") == "The reef" and tab.count(css(".title")) == 1
}

// The hunt's buttons are found on the page, so this covers any that are added. The eel takes a
// second to swim in, so Space ties a knot only if the hunt wasn't begun again as the finger lifted.
test "a tap on the title only begins the hunt, whichever button then appears under the finger" {
  set_time_limit(2m)
  tab = open_title_on_a_phone()
  taken = tab.bounding_boxes(css("button"))
  tab.press("space")
  for box in tab.bounding_boxes(css("button")) {
    if taken.any(other => other.overlaps(box)) { continue }
    tab.reload()
    put_down(tab, :finger, xy(box.x + 4.0, box.y + box.height / 2.0))
    wait(300ms)
    lift(tab, :finger)
    press_after(tab, [800ms])
    expect all_a_click_could_change(tab)
      == ["The Lagoon · 1 of 18 First Bite", "", "Tie a knot", "1 par 2", ""]
  }
}

test "a tap on the water doesn't also press the button of a result that appears under the finger" {
  set_time_limit(2m)
  (x, button) = each((150.0, "Try again"), (250.0, "Slip on"))
  tab = open_title_on_a_phone()
  tab.press("space")
  press_after(tab, [3300ms, 4400ms])
  wait(2200ms)
  put_down(tab, :finger, xy(x, 400.0))
  expect becomes_true(2s, () => tab.is_visible(button))
  wait(500ms)
  expect (middle_of(tab, button) - xy(x, 400.0)).length() < 20.0
  lift(tab, :finger)
  expect tab.is_visible(button)
  tab.tap(button)
  expect not tab.is_visible(button)
}
