// Checks that the page fits its window. fit.tests has the tests that are about that.
import test_tabs { BoundingBox, BrowserTab, css }
import ./picture/camera { Camera }
import ./picture/layout { Layout }
import ./picture/vector { Area, Vector, xy }
import ./rules/crevice { Crevice }

// The camera that the page is using for this crevice.
pub fn camera_of(tab: BrowserTab, layout: Layout) -> Camera {
  window = tab.bounding_box(css("canvas"))
  room = tab.bounding_box(css("#room"))
  area = Area { least: xy(room.x, room.y), most: xy(room.x + room.width, room.y + room.height) }
  Camera(window.width, window.height, 1.0, area, layout)
}

// Where a point of the picture is in the window.
pub fn on_screen(camera: Camera, at: Vector) -> Vector {
  camera.middle + (if camera.is_upright() { xy(at.y, -at.x) } else { at }) * camera.scale
}

fn box_on_screen(camera: Camera, corner: Vector, opposite: Vector) -> BoundingBox {
  (a, b) = (on_screen(camera, corner), on_screen(camera, opposite))
  BoundingBox {
    x: min(a.x, b.x),
    y: min(a.y, b.y),
    width: (a.x - b.x).abs(),
    height: (a.y - b.y).abs(),
  }
}

// The eel with the rocks beside it, and then each morsel with its ring and its dots.
fn boxes_to_see(camera: Camera, layout: Layout) -> List<BoundingBox> {
  [box_on_screen(camera, xy(layout.tail_x - 34.0, -150.0), xy(-layout.tail_x - 40.0, 150.0))]
    + layout.morsels.map(at => box_on_screen(camera, at - xy(62.0, 76.0), at + xy(86.0, 62.0)))
}

// All of the hunt is in the window, no panel covers the eel or a morsel, and no words overlap.
pub fn expect_nothing_covered(tab: BrowserTab, crevice: Crevice) {
  layout = Layout(crevice, 0)
  camera = camera_of(tab, layout)
  above = "header hgroup, nav, #tide, [role=tooltip], .report span"
  panels = tab.bounding_boxes(css("{above}, footer"))
  to_see = boxes_to_see(camera, layout)
  covered = to_see.filter(box => panels.any(panel => panel.overlaps(box)))

  gauges = "footer :is(dt:not(.reach dt), .name, #reach, dd)"
  words = tab.bounding_boxes(css("{above}, .hint, {gauges}, #tie, #flick"))
    .filter(box => box.width > 0.0 and box.height > 0.0)
  var overlaps = List<(BoundingBox, BoundingBox)>()
  for i, box in words {
    for other in words[..i] {
      if other.overlaps(box) { overlaps.push((other, box)) }
    }
  }

  outside = (to_see + words + [tab.bounding_box(css("footer dl"))]).filter(box => {
    not (0.0 <= box.x <= camera.width - box.width and 0.0 <= box.y <= camera.height - box.height)
  })

  size = (camera.width, camera.height)
  expect (size, covered, overlaps, outside) == (size, [], [], [])
}

// At 320 by 480, the header is two whole lines, the buttons share one, and nothing is covered.
pub fn expect_a_tidy_small_screen(tab: BrowserTab, crevice: Crevice) {
  for line in ["header p", "header h1"] {
    expect tab.bounding_box(css(line)).height < 24.0 and not tab.overflows_horizontally(css(line))
  }

  expect tab.is_visible(css(".hint")) == (tab.count(css(".report span")) == 0)
  expect_nothing_covered(tab, crevice)
  expect not tab.overflows_horizontally(css(".reach dt"))
  expect tab.bounding_box(css("#tie")).y == tab.bounding_box(css("#flick")).y
  expect ["#tie", "#flick"].all(button => not tab.overflows_horizontally(css(button)))
}

// Each gauge's words keep 4 pixels from the last one's, and stay inside the window.
pub fn expect_gauges_apart(tab: BrowserTab, width: Int) {
  tab.resize(width, 568)
  var edge = 0.0
  for gauge in 1..=3 {
    boxes = tab.bounding_boxes(css("footer dl > :nth-child({gauge}) :is(dt, dd, span, small)"))
    expect boxes.all(box => edge + 4.0 <= box.x and box.x + box.width <= F64(width))
    edge = boxes.map(box => box.x + box.width).max() else panic("every gauge has words")
  }
}
