// Helpers for the page tests, which play as a person would.
import test_tabs { BoundingBox, BrowserTab, css, becomes_true, open_blank_tab, wait }
import ./picture/camera { Camera }
import ./picture/layout { Layout }
import ./picture/vector { Area, Vector, xy }
import ./rules/crevice { Crevice }

// Opens the page in a small window with few frames, which keeps the tests quick.
pub fn open_page(progress: Str? = none, is_touch_screen: Bool = false) -> BrowserTab {
  tab = open_blank_tab()
  if is_touch_screen { tab.add_touch_screen() }
  tab.resize(800, 540)
  tab.set_frame_rate(10)
  tab.store(:local, "progress", progress)
  tab.visit("/")
  tab
}

// Opens a crevice by its name on the map, and waits for the eel to swim in. There's a frame every
// twentieth of a second.
pub fn open_crevice(name: Str, progress: Str? = none, is_touch_screen: Bool = false) -> BrowserTab {
  tab = open_page(progress: progress, is_touch_screen: is_touch_screen)
  tab.set_frame_rate(20)
  tab.press("m")
  tab.click(css(".crevice", showing: name))
  wait(1s)
  tab
}

// Starts a run from the map, and returns at once. The eel takes a second to swim in.
pub fn open_run(progress: Str? = none, is_touch_screen: Bool = false) -> BrowserTab {
  tab = open_page(progress: progress, is_touch_screen: is_touch_screen)
  tab.press("m")
  tab.click(css(".open-reef"))
  tab
}

// Clicks at a point that's measured from an element's top left corner.
pub fn click_from(tab: BrowserTab, selector: Str, x: F64, y: F64) {
  tab.point_at(css(selector), x, y)
  tab.pointer_down()
  tab.pointer_up()
}

// Waits for each of these times in turn, and presses Space after it.
pub fn press_after(tab: BrowserTab, waits: [Duration]) {
  for time in waits {
    wait(time)
    tab.press("space")
  }
}

// Clears "First Bite" from the moment that it begins, and waits for the result. Each spare knot is
// tied too early to brace, and there's time for up to three.
pub fn clear_first_bite(tab: BrowserTab, spare_knots: Int = 0) {
  for spare in [min(spare_knots, 2), max(spare_knots - 2, 0)] {
    wait(1s)
    for i in 0..2 {
      wait(500ms)
      if i < spare { tab.press("space") }
    }

    press_after(tab, [1300ms])
    wait(1100ms)
  }

  wait(2200ms)
}

// Starts a run on the open reef, and eats its first morsel with one of its eight knots.
pub fn open_run_with_a_meal() -> BrowserTab {
  tab = open_run()
  press_after(tab, [2800ms])
  wait(3s)
  tab
}

// Ties all but one of a new run's knots, from the moment that it begins. They leave the jaws short
// at the first bite, and are off the rocks by the second. It takes 4.8 seconds.
pub fn spend_seven_knots(tab: BrowserTab) {
  press_after(tab, [1100ms, 500ms, 500ms, 500ms, 500ms, 500ms, 1200ms])
}

// Wastes all of a new run's knots, from the moment that it begins. Returns as soon as "Out of
// knots" shows.
pub fn run_out_of_knots(tab: BrowserTab) {
  spend_seven_knots(tab)
  press_after(tab, [500ms])
  expect becomes_true(6s, () => tab.is_visible("Out of knots"))
}

pub fn text_of(tab: BrowserTab, selector: Str) -> Text { tab.texts(css(selector)).join("|") }

pub type Tint = plain | green | red

pub fn tinted_text(tab: BrowserTab, selector: Str) -> (Text, Tint) {
  (
    text_of(tab, selector),
    if tab.count(css("{selector}.good")) == 1 {
      :green
    } else if tab.count(css("{selector}.bad")) == 1 {
      :red
    } else {
      :plain
    },
  )
}

pub fn pull_gauge(tab: BrowserTab) -> (Text, Tint) { tinted_text(tab, "#pull") }

// Saved progress with a pearl in each of the first `count` crevices.
pub fn cleared(count: Int) -> Text { `{"pearls":[` + List.filled(count, "1").join(",") + "]}" }

// The camera that the page is using for this crevice.
pub fn camera_of(tab: BrowserTab, layout: Layout) -> Camera {
  window = tab.bounding_box(css("canvas"))
  room = tab.bounding_box(css("#room"))
  area = Area { least: xy(room.x, room.y), most: xy(room.x + room.width, room.y + room.height) }
  Camera(window.width, window.height, 1.0, area, layout)
}

// Where a point of the picture is in the window.
pub fn on_screen(camera: Camera, at: Vector) -> Vector {
  camera.middle + (if camera.is_upright() { xy(at.y, -at.x) } else { at }) * camera.scale
}

fn box_on_screen(camera: Camera, corner: Vector, opposite: Vector) -> BoundingBox {
  (a, b) = (on_screen(camera, corner), on_screen(camera, opposite))
  BoundingBox {
    x: min(a.x, b.x),
    y: min(a.y, b.y),
    width: (a.x - b.x).abs(),
    height: (a.y - b.y).abs(),
  }
}

// The eel with the rocks beside it, and then each morsel with its ring and its dots.
fn boxes_to_see(camera: Camera, layout: Layout) -> List<BoundingBox> {
  [box_on_screen(camera, xy(layout.tail_x - 34.0, -150.0), xy(-layout.tail_x - 40.0, 150.0))]
    + layout.morsels.map(at => box_on_screen(camera, at - xy(62.0, 76.0), at + xy(86.0, 62.0)))
}

// All of the hunt is in the window, no panel covers the eel or a morsel, and no words overlap.
pub fn expect_nothing_covered(tab: BrowserTab, crevice: Crevice) {
  layout = Layout(crevice, 0)
  camera = camera_of(tab, layout)
  above = "header hgroup, nav, #tide, [role=tooltip], .report span"
  panels = tab.bounding_boxes(css("{above}, footer"))
  to_see = boxes_to_see(camera, layout)
  covered = to_see.filter(box => panels.any(panel => panel.overlaps(box)))

  gauges = "footer :is(dt:not(.reach dt), .name, #reach, dd)"
  words = tab.bounding_boxes(css("{above}, .hint, {gauges}, #tie, #flick"))
    .filter(box => box.width > 0.0 and box.height > 0.0)
  var overlaps = List<(BoundingBox, BoundingBox)>()
  for i, box in words {
    for other in words[..i] {
      if other.overlaps(box) { overlaps.push((other, box)) }
    }
  }

  outside = (to_see + words).filter(box => {
    not (0.0 <= box.x <= camera.width - box.width and 0.0 <= box.y <= camera.height - box.height)
  })

  size = (camera.width, camera.height)
  expect (size, covered, overlaps, outside) == (size, [], [], [])
}

// At 320 by 480, the header is two whole lines, the buttons share one, and nothing is covered.
pub fn expect_a_tidy_small_screen(tab: BrowserTab, crevice: Crevice) {
  for line in ["header p", "header h1"] {
    expect tab.bounding_box(css(line)).height < 24.0 and not tab.overflows_horizontally(css(line))
  }

  expect tab.is_visible(css(".hint")) == (tab.count(css(".report span")) == 0)
  expect_nothing_covered(tab, crevice)
  expect not tab.overflows_horizontally(css(".reach dt"))
  expect tab.bounding_box(css("#tie")).y == tab.bounding_box(css("#flick")).y
  expect ["#tie", "#flick"].all(button => not tab.overflows_horizontally(css(button)))
}
