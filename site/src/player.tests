// Helpers for the page tests, which play as a person would.
import test_tabs { BoundingBox, BrowserTab, css, becomes_true, open_blank_tab, wait }
import ./picture/camera { Camera }
import ./picture/layout { Layout }
import ./rules/crevice { Crevice }

// Opens the page in a small window with few frames, which keeps the tests quick.
pub fn open_page(progress: Str? = none, is_touch_screen: Bool = false) -> BrowserTab {
  tab = open_blank_tab()
  if is_touch_screen { tab.add_touch_screen() }
  tab.resize(800, 540)
  tab.set_frame_rate(10)
  tab.store(:local, "progress", progress)
  tab.visit("/")
  tab
}

// Opens "Two Ledges" and waits for the eel to swim in. Its first bite comes 4.2 seconds later.
pub fn open_two_ledges() -> BrowserTab {
  tab = open_page(progress: `{"pearls":[1]}`)
  tab.click("Keep hunting")
  wait(1s)
  tab
}

// Opens a crevice by its name on the map, and waits for the eel to swim in. There's a frame every
// twentieth of a second.
pub fn open_crevice(name: Str) -> BrowserTab {
  tab = open_page()
  tab.set_frame_rate(20)
  tab.press("m")
  tab.click(css(".crevice", showing: name))
  wait(1s)
  tab
}

// Waits for each of these times in turn, and presses Space after it.
pub fn press_after(tab: BrowserTab, waits: [Duration]) {
  for time in waits {
    wait(time)
    tab.press("space")
  }
}

// Clears "First Bite" from the moment that it begins, and waits for the result. Each spare knot is
// tied too early to brace, and there's time for up to three.
pub fn clear_first_bite(tab: BrowserTab, spare_knots: Int = 0) {
  for spare in [min(spare_knots, 2), max(spare_knots - 2, 0)] {
    wait(1s)
    for i in 0..2 {
      wait(500ms)
      if i < spare { tab.press("space") }
    }

    press_after(tab, [1300ms])
    wait(1100ms)
  }

  wait(2200ms)
}

// Starts a run on the open reef, and eats its first morsel with one of its eight knots.
pub fn open_run_with_a_meal() -> BrowserTab {
  tab = open_page()
  tab.press("m")
  tab.click(css(".open-reef"))
  press_after(tab, [2800ms])
  wait(3s)
  tab
}

// Ties all but one of a new run's knots, from the moment that it begins. They leave the jaws short
// at the first bite, and are off the rocks by the second. It takes 4.8 seconds.
pub fn spend_seven_knots(tab: BrowserTab) {
  press_after(tab, [1100ms, 500ms, 500ms, 500ms, 500ms, 500ms, 1200ms])
}

// Starts a run and wastes its knots. Returns as soon as "Out of knots" shows.
pub fn run_out_of_knots() -> BrowserTab {
  tab = open_page()
  tab.press("m")
  tab.click(css(".open-reef"))
  spend_seven_knots(tab)
  press_after(tab, [500ms])
  expect becomes_true(6s, () => tab.is_visible("Out of knots"))
  tab
}

pub fn text_of(tab: BrowserTab, selector: Str) -> Text { tab.texts(css(selector)).join("|") }

// Saved progress with a pearl in each of the first `count` crevices.
pub fn cleared(count: Int) -> Text { `{"pearls":[` + List.filled(count, "1").join(",") + "]}" }

// Where a crevice's morsels are at 320 by 480, each with its ring and its dots. The picture is
// turned to point upward there, and its middle is 175 pixels down.
fn morsel_boxes(crevice: Crevice) -> List<BoundingBox> {
  layout = Layout(crevice, 0)
  scale =
    Camera { width: 320.0, height: 480.0, pixel_ratio: 1.0, picture_width: layout.width() }.scale()
  layout.morsels.map(at => BoundingBox {
    x: 160.0 + (at.y - 76.0) * scale,
    y: 175.0 - (at.x + 86.0) * scale,
    width: 138.0 * scale,
    height: 148.0 * scale,
  })
}

// At 320 by 480, the header is two whole lines, the buttons share one, no words overlap, and
// nothing covers a morsel.
pub fn expect_a_tidy_small_screen(tab: BrowserTab, crevice: Crevice) {
  for line in ["header p", "header h1"] {
    expect tab.bounding_box(css(line)).height < 24.0 and not tab.overflows_horizontally(css(line))
  }

  words = if tab.count(css(".report span")) > 0 { ".report span" } else { ".hint" }
  expect tab.is_visible(css(".hint")) == (words == ".hint")
  gauges = "footer :is(dt:not(.reach dt), #reach, dd)"
  boxes = tab.bounding_boxes(css("header hgroup, nav, #tide, #tie, #flick, {words}, {gauges}"))
    .filter(box => box.height > 0.0)
  for i, box in boxes {
    expect 0.0 <= box.x <= 320.0 - box.width and 0.0 <= box.y <= 480.0 - box.height
    expect not (boxes[..i] + morsel_boxes(crevice)).any(other => other.overlaps(box))
  }

  expect not tab.overflows_horizontally(css(".reach dt"))
  expect tab.bounding_box(css("#tie")).y == tab.bounding_box(css("#flick")).y
  expect ["#tie", "#flick"].all(button => not tab.overflows_horizontally(css(button)))
}
