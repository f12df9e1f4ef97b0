// One click or tap does one thing, and the rest of a double click on a dialog does nothing.
import test_tabs { BrowserTab, css, wait }
import ./picture/vector { Vector, xy }
import ./player { open_crevice, open_run_with_a_meal, text_of }

with test_tabs

type Pointer = mouse | finger

fn middle_of(tab: BrowserTab, target: Str) -> Vector {
  box = tab.bounding_box(target)
  xy(box.x + box.width / 2.0, box.y + box.height / 2.0)
}

// These aim at a point of the window, whatever is there.
fn put_down(tab: BrowserTab, pointer: Pointer, at: Vector) {
  top = css(if tab.count(css("dialog")) > 0 { "dialog" } else { "html" })
  box = tab.bounding_box(top)
  if pointer == :finger {
    tab.finger_down(top, at.x - box.x, at.y - box.y)
  } else {
    tab.point_at(top, at.x - box.x, at.y - box.y)
    tab.pointer_down()
  }
}

fn lift(tab: BrowserTab, pointer: Pointer) {
  if pointer == :finger { tab.finger_up() } else { tab.pointer_up() }
}

fn click_at(tab: BrowserTab, pointer: Pointer, at: Vector) {
  put_down(tab, pointer, at)
  lift(tab, pointer)
}

fn double_click(tab: BrowserTab, pointer: Pointer, target: Str, gap: Duration) {
  at = middle_of(tab, target)
  click_at(tab, pointer, at)
  wait(gap)
  click_at(tab, pointer, at)
}

test "a double click or tap on Keep hunting costs the run no knot" {
  set_time_limit(2m)
  (pointer, width, height) = each((Pointer.mouse, 800, 540), (Pointer.finger, 390, 800))
  tab = open_run_with_a_meal()
  tab.resize(width, height)
  for gap in [50ms, 150ms, 450ms] {
    tab.press("r")
    double_click(tab, pointer, "Keep hunting", gap)
    wait(1s)
    expect tab.count(css("dialog")) == 0 and text_of(tab, "#knots") == "7 (5 spare)"
  }
}

test "a double click on Close ties no knot, and leaves the sound on" {
  set_time_limit(2m)
  (width, height) = each((1280, 720), (800, 540))
  tab = open_crevice("First Bite")
  tab.resize(width, height)
  for key in ["m", "?"] {
    tab.press(key)
    double_click(tab, :mouse, "Close", 150ms)
    wait(500ms)
    expect tab.count(css("dialog")) == 0 and text_of(tab, "#knots") == "0 par 2"
    expect tab.attribute("Sound", "aria-pressed") == "true"
  }
}

type NextPress = space | button | same_spot

test "after Close, Space and a click elsewhere work at once, and the same spot soon does" {
  set_time_limit(2m)
  next = each(NextPress.space, NextPress.button, NextPress.same_spot)
  tab = open_crevice("First Bite")
  tab.resize(1280, 720)
  tab.press("m")
  close = middle_of(tab, "Close")
  click_at(tab, :mouse, close)
  wait(if next == :same_spot { 600ms } else { 100ms })
  match next {
    :space => tab.press("space")
    :button => tab.click("Tie a knot")
    :same_spot => click_at(tab, :mouse, close)
  }

  expect text_of(tab, "#knots") == "1 par 2"
}

test "with no dialog, two quick clicks or taps on one spot tie two knots" {
  pointer = each(Pointer.mouse, Pointer.finger)
  tab = open_crevice("Two Ledges")
  double_click(tab, pointer, css("canvas"), 300ms)
  wait(200ms)
  expect text_of(tab, "#knots") == "2 par 5"
}
