// In any window, the words and panels keep clear of the hunt and of each other.
import test_tabs { BrowserTab, becomes_true, css, wait }
import ./picture/layout { Layout }
import ./picture/vector { xy }
import ./player { camera_of, expect_nothing_covered, on_screen, open_crevice, press_after, text_of }
import ./rules/crevice { Crevice }
import ./rules/reef { levels }

with test_tabs

const the_clam_bed = levels[13].crevice
const mother_of_pearl = levels[17].crevice

// The other checks work out where a morsel is. This one sees a clam's pale purple shell there.
fn expect_a_clam(tab: BrowserTab, crevice: Crevice, index: Int) {
  layout = Layout(crevice, 0)
  camera = camera_of(tab, layout)
  for y in [-12.0, 12.0] {
    expect [0.0, 8.0, 16.0, 24.0].any(x => {
      at = on_screen(camera, layout.morsels[index] + xy(x, y))
      color = tab.color_at(css("canvas"), at.x, at.y)
      color.b > 140 and color.b > color.r > color.g
    })
  }
}

test "on a phone that's held sideways, Mother of Pearl's last clam is clear" {
  set_time_limit(2m)
  tab = open_crevice("Mother of Pearl", is_touch_screen: each(false, true))
  tab.set_frame_rate(4)
  tab.press("s")
  expect becomes_true(30s, () => text_of(tab, ".report") == "Crack! The lobster came loose.")
  wait(500ms)
  for (width, height) in [(480, 320), (568, 320), (667, 331), (844, 340)] {
    tab.resize(width, height)
    wait(250ms)
    expect_a_clam(tab, mother_of_pearl, 2)
    expect_nothing_covered(tab, mother_of_pearl)
  }
}

// The page's clock is 0.2 seconds ahead of the hunt's after the first meal.
test "at 480 by 320, the word on a bite is clear of the second clam" {
  set_time_limit(2m)
  tab = open_crevice("The Clam Bed")
  tab.resize(480, 320)
  press_after(tab, [2s, 4200ms, 1100ms])
  wait(3350ms)
  expect text_of(tab, ".report")
    == "Not enough: the knots pulled 1, and this takes 2. The clam shut."
  expect_a_clam(tab, the_clam_bed, 1)
  expect_nothing_covered(tab, the_clam_bed)
}

test "at 320 by 480 on a touch screen, the word on a bite is clear of the gauges" {
  set_time_limit(2m)
  tab = open_crevice("The Clam Bed", is_touch_screen: true)
  tab.resize(320, 480)
  press_after(tab, [1s, 5500ms])
  wait(100ms)
  expect [".report", "#pull", "#then", "#reach"].map(it => text_of(tab, it)) == [
    "No knot was braced while the jaws held on. The clam shut.",
    "1 of 1 crack",
    "then 1 of 1",
    "room for 2 knots",
  ]

  expect_a_clam(tab, the_clam_bed, 0)
  expect_nothing_covered(tab, the_clam_bed)
}
