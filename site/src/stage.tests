import test_tabs { BrowserTab, TestColor, css, wait }
import ./fit_checks { camera_of }
import ./picture/layout { Layout }
import ./picture/vector { xy }
import ./player {
  cleared, open_crevice, open_page, open_run, press_after, run_out_of_knots, spend_seven_knots,
}
import ./rules/playing { crevice_named }
import ./rules/reef { level_count }

with test_tabs

// A crevice whose morsels are at 5200, as in Two Ledges and The Old Lobster, is 1488 units wide,
// and its tail is 100 units from the left. The window is 800 pixels wide, and a place is 0.24
// units.
fn x_of(place: Int) -> F64 { (100.0 + F64(place) * 0.24) * 800.0 / 1488.0 }

fn is_mint(color: TestColor) -> Bool { color.g > 235 and color.r < 150 and color.b < 190 }
fn is_gold(color: TestColor) -> Bool { color.r > 200 and color.g > 120 and color.b < color.g - 50 }

fn is_sand(color: TestColor) -> Bool {
  225 < color.r < 245 and 205 < color.g < 228 and 160 < color.b < 185
}

fn is_red(color: TestColor) -> Bool { color.r > 235 and color.g < 110 and color.b < 110 }

fn is_spine_tip(color: TestColor) -> Bool { color.r > 150 and color.g < 100 and color.b < 120 }
fn is_pink(color: TestColor) -> Bool { color.r > 200 and color.g < 150 and color.b > color.g + 20 }

// The heights at which the eel's band of the picture has some color, above and below a place.
fn heights(tab: BrowserTab, place: Int, has_color: fn(TestColor) -> Bool) -> List<Int> {
  List
    .filled_by(56, i => 214 + 2 * i)
    .filter(y => has_color(tab.color_at(css("canvas"), x_of(place), F64(y))))
}

fn span(heights: [Int]) -> Int { (heights.max() else 0) - (heights.min() else 0) }

// The glimmer's ring is 92 units across, which is 49 pixels.
fn has_green_ring(tab: BrowserTab, place: Int) -> Bool {
  44 <= span(heights(tab, place, is_mint)) <= 56
}

// The body and its fins are about 21 pixels deep, and a knot is about 42.
test "a knot is drawn where it has rolled to, and nowhere else" {
  tab = open_crevice("Two Ledges")
  press_after(tab, [0s])
  wait(600ms)
  expect span(heights(tab, 830, is_gold)) > 32
  expect 4 < span(heights(tab, 2000, is_gold)) < 26
  wait(1200ms)
  expect 4 < span(heights(tab, 830, is_gold)) < 26
  expect span(heights(tab, 2030, is_gold)) > 32
}

// The flick takes the knot from 1600 to 2100. That's between the ledges, whose faces look gold too.
test "a flicked knot is drawn on its way, and then where it has landed" {
  set_time_limit(2m)
  tab = open_crevice("Two Ledges")
  press_after(tab, [0s])
  wait(1400ms)
  tab.set_frame_rate(100)
  tab.press("f")
  wait(50ms)
  expect span(heights(tab, 1910, is_gold)) > 32 and span(heights(tab, 2200, is_gold)) < 26
  wait(150ms)
  expect span(heights(tab, 1910, is_gold)) < 26 and span(heights(tab, 2300, is_gold)) > 32
}

// Unflicked, the knot would be at 1100 as the jaws close, and never reach the ledge.
test "a flick moves the knot's ring onto the ledge, and lights its dot" {
  set_time_limit(2m)
  tab = open_crevice("First Bite")
  press_after(tab, [3200ms])
  wait(400ms)
  expect not has_landing(tab, 1700, is_mint)
    and not is_mint(tab.color_at(css("canvas"), x_of(5250), 237.0))
  tab.press("f")
  wait(50ms)
  expect has_landing(tab, 1700, is_mint) and is_mint(tab.color_at(css("canvas"), x_of(5250), 237.0))
}

test "a ledge's pale face runs from 1140 to 1660, which is where a knot can brace" {
  tab = open_crevice("Two Ledges")
  seen = [1060, 1220, 1580, 1740].map(place => not heights(tab, place, is_sand).is_empty())
  expect seen == [false, true, true, false]
}

// The dome bulges below its top and leans with the body, which takes it a little further to the
// left.
test "pink coral covers 2920 to 3280, which is where a knot pulls 2" {
  tab = open_crevice("The Old Lobster")
  seen = [2780, 2960, 3240, 3380].map(place => not heights(tab, place, is_pink).is_empty())
  expect seen == [false, true, true, false]
}

// The spines are thin, so this looks at three places near each one.
test "an urchin's red tips reach 2380 and 2620, which is where a knot makes the jaws flinch" {
  tab = open_crevice("The Old Lobster")
  seen = [2240, 2380, 2620, 2760].map(middle => {
    [-15, 0, 15].any(offset => not heights(tab, middle + offset, is_spine_tip).is_empty())
  })

  expect seen == [false, true, true, false]
}

// A knot that's jammed at 1900 has its front at 2100. The body is about 21 pixels deep there.
test "a gap's two pale jaws close in on the body just ahead of where a knot jams" {
  tab = open_crevice("The Old Lobster")
  expect heights(tab, 1800, is_sand).is_empty() and heights(tab, 2300, is_sand).is_empty()
  expect span(heights(tab, 1960, is_sand)) > 44
  expect 20 < span(heights(tab, 2130, is_sand)) < 32
}

test "a press leaves a ring where its knot will be at the bite" {
  tab = open_crevice("Two Ledges")
  press_after(tab, [1700ms])
  wait(600ms)
  seen = [2420, 2700, 2980].map(place => has_landing(tab, place, is_mint))
  expect seen == [false, true, false]
}

// A ring's dashes are thin, so this looks at five places near its middle.
fn has_landing(tab: BrowserTab, place: Int, has_color: fn(TestColor) -> Bool) -> Bool {
  [-30, -15, 0, 15, 30].any(offset => not heights(tab, place + offset, has_color).is_empty())
}

// The jaws close with the knot at 1505, and it reaches the ledge at 1700.
test "a late knot's ring is on the ledge, and its dot is lit" {
  set_time_limit(2m)
  tab = open_crevice("First Bite")
  press_after(tab, [2750ms])
  wait(700ms)
  expect has_landing(tab, 1700, is_mint) and not has_landing(tab, 1440, is_mint)
  expect is_mint(tab.color_at(css("canvas"), x_of(5250), 237.0))
}

// The first knot is on its ledge as the jaws close at 4.2 seconds, and the second is at 4.39.
test "during a grip, the rings look at what's left of it" {
  set_time_limit(2m)
  tab = open_crevice("Two Ledges")
  press_after(tab, [1500ms, 1950ms])
  wait(100ms)
  expect has_landing(tab, 2900, is_mint) and not has_landing(tab, 1140, is_mint)
  wait(750ms)
  expect has_landing(tab, 1140, is_mint) and not has_landing(tab, 3090, is_mint)
}

test "the glimmer is green over each ledge in turn, unless it's been turned off" {
  set_time_limit(2m)
  tab = open_crevice("Two Ledges")
  wait(1700ms)
  expect has_green_ring(tab, 2700) and not has_green_ring(tab, 1400)
  wait(700ms)
  expect not has_green_ring(tab, 2000)
  wait(600ms)
  expect has_green_ring(tab, 1400) and not has_green_ring(tab, 2700)

  tab.press("?")
  tab.click("Show the glimmer")
  wait(200ms)
  expect not has_green_ring(tab, 1400)
}

// Long Reach is 1584 units wide, so its ledges at 2000 and 1100 are where places 1854 and 1008 are
// in the others.
test "the glimmer is red on a ledge when its knot would leave the jaws short" {
  set_time_limit(2m)
  tab = open_crevice("Long Reach")
  press_after(tab, [1700ms])
  wait(900ms)
  expect has_green_ring(tab, 1854)
  tab.press("space")
  wait(900ms)
  seen = (has_green_ring(tab, 1008), 44 <= span(heights(tab, 1008, is_red)) <= 56)
  expect tab.texts(css("#pull.good")) == ["3 of 2"]
  tab.press("space")
  expect tab.texts(css("#pull.bad")) == ["4 of 2 short"]
  wait(950ms)
  expect tab.texts(css(".report")) == ["Too many knots! The jaws fell short."]
  expect seen == (false, true)
}

// The open reef's first crevice is wider, so its far ledge is where place 2700 is in the others.
// The glimmer crosses that ledge after 2.75 seconds, and then every 3.85.
test "the glimmer is green only while there's a knot left to tie" {
  set_time_limit(2m)
  left = each(1, 0)
  tab = open_run()
  spend_seven_knots(tab)
  wait(500ms)
  if left == 0 { tab.press("space") }
  wait(5200ms)
  expect tab.texts(css("#knots")) == ["{left} ({left} spare)"]
  expect heights(tab, 2700, is_mint).is_empty() == (left == 0)
}

fn is_white(color: TestColor) -> Bool { color.r > 190 and color.g > 190 and color.b > 190 }

// The ring round a run's first morsel passes this point a quarter of the way to each bite.
fn sees_a_count(tab: BrowserTab) -> Bool {
  List
    .filled_by(8, _ => {
      wait(500ms)
      is_white(tab.color_at(css("canvas"), 764.5, 270.0))
    })
    .has(true)
}

test "behind Out of knots, the eel sways and no ring counts to a bite" {
  set_time_limit(2m)
  tab = open_run()
  run_out_of_knots(tab)
  tail = heights(tab, 300, is_gold)
  expect not sees_a_count(tab)
  expect not tail.is_empty() and heights(tab, 300, is_gold) != tail
  tab.press("space")
  expect sees_a_count(tab)
}

test "ink hides the glimmer over the coral, but not over the ledge" {
  tab = open_crevice("Octopus Ink")
  wait(1800ms)
  expect has_green_ring(tab, 2930)
  wait(600ms)
  expect heights(tab, 2150, is_mint).is_empty()
}

// The colors of the two dots over a first morsel that's at 5200.
fn dots(tab: BrowserTab) -> List<Text> {
  [5208, 5292].map(place => {
    color = tab.color_at(css("canvas"), x_of(place), 237.0)
    if is_mint(color) { "green" } else if is_red(color) { "red" } else { "unlit" }
  })
}

test "both dots are red when the knots pull enough, but one is on an urchin" {
  set_time_limit(2m)
  tab = open_crevice("Thorny Queue")
  press_after(tab, [1800ms, 400ms, 400ms])
  wait(1900ms)
  expect dots(tab) == ["red", "red"]
  expect has_landing(tab, 2800, is_mint) and has_landing(tab, 2400, is_mint)
  expect has_landing(tab, 2000, is_red) and not has_landing(tab, 2400, is_red)
}

test "the dots light up one by one, and turn red beside a red arc for a knot too many" {
  set_time_limit(2m)
  tab = open_crevice("Two Ledges")
  var seen = List<(List<Text>, Bool)>()
  for time in [1700ms, 500ms, 600ms, 500ms] {
    press_after(tab, [time])
    wait(100ms)
    seen.push((dots(tab), not heights(tab, 4795, is_red).is_empty()))
  }

  expect seen == [
    (["green", "unlit"], false),
    (["green", "unlit"], false),
    (["green", "green"], false),
    (["red", "red"], true),
  ]
}

// The colors along the bottom of the picture, once the eel has swum in.
fn seabed(tab: BrowserTab) -> List<TestColor> {
  wait(1500ms)
  List.filled_by(12, i => tab.color_at(css("canvas"), 70.0 + 60.0 * F64(i), 330.0))
}

test "a crevice looks the same at every visit, but each run on the open reef is new" {
  (count, is_same) = each((1, true), (level_count, false))
  tab = open_page(progress: cleared(count))
  tab.click("Keep hunting")
  first = seabed(tab)
  tab.press("r")
  expect (seabed(tab) == first) == is_same
}

fn is_shell(color: TestColor) -> Bool { color.b > 160 and color.b > color.r + 20 > color.g + 20 }
fn is_flesh(color: TestColor) -> Bool { color.r > 235 and 110 < color.g < 170 and color.b < 70 }

// The eel has drawn back from the clam at each of these times.
test "a clam shows its flesh only while it's cracked, and its dot and ring show the crack" {
  set_time_limit(2m)
  tab = open_crevice("The Clam Bed")
  press_after(tab, [1s])
  wait(500ms)
  expect is_mint(tab.color_at(css("canvas"), x_of(5250), 237.0))
  expect has_landing(tab, 2000, is_mint)
  seen = [0s, 2800ms, 2200ms].map(time => {
    wait(time)
    expect not heights(tab, 5250, is_shell).is_empty()
    not heights(tab, 5250, is_flesh).is_empty()
  })

  expect seen == [false, true, false]
}

fn is_kelp(color: TestColor) -> Bool {
  color.g > 70 and (color.r - color.g).abs() < 25 and color.b < color.g - 25
}

// A tall weed is rooted 520 pixels from the left. This looks for its tip on either side.
fn sides_with_weed(tab: BrowserTab) -> List<Bool> {
  [460, 524].map(left => {
    List.filled_by(28, i => tab.color_at(css("canvas"), F64(left + 2 * i), 365.0)).any(is_kelp)
  })
}

test "the weeds stream toward the head in the flood, and toward the tail in the ebb" {
  set_time_limit(2m)
  tab = open_crevice("Turn of the Tide")
  seen = [1500ms, 2s, 2s].map(time => {
    wait(time)
    sides_with_weed(tab)
  })

  expect seen == [[false, true], [true, false], [false, true]]
}

// These points are on the pillar under First Bite's ledge, which nothing swims in front of.
fn pillar(tab: BrowserTab) -> List<TestColor> {
  List.filled_by(8, i => tab.color_at(css("canvas"), 320.0, 350.0 + 8.0 * F64(i)))
}

test "the rocks shake as a morsel comes loose, unless the player has asked for less motion" {
  set_time_limit(2m)
  is_calm = each(false, true)
  tab = open_crevice("First Bite")
  tab.set_reduced_motion(is_calm)
  press_after(tab, [2100ms])
  wait(2050ms)
  still = pillar(tab)
  wait(50ms)
  expect pillar(tab) == still and tab.texts(css(".report span")) == []
  wait(50ms)
  expect tab.texts(css(".report span")) == ["Snap! The shrimp came loose."]
  expect (pillar(tab) == still) == is_calm
}

test "the glimmer stays off after a reload, and the rings, the dots and the gauge still work" {
  set_time_limit(2m)
  is_shown = each(true, false)
  tab = open_page()
  tab.press("?")
  if not is_shown { tab.click("Show the glimmer") }
  tab.reload()
  tab.click("Start hunting")
  wait(3100ms)
  expect has_green_ring(tab, 2090) == is_shown
  tab.press("space")
  wait(700ms)
  expect has_landing(tab, 2090, is_mint) and is_mint(tab.color_at(css("canvas"), x_of(5250), 237.0))
  expect tab.texts(css("#pull.good")) == ["1 of 1"]
}

fn is_crab(color: TestColor) -> Bool { color.r > 200 and color.g < 130 and color.b < 90 }

// site/test/tide_arrows.py sees that the tide's sign turns between the same two windows.
test "the eel swims to the right at 500 by 570, and upward at 500 by 580" {
  (height, way) = each((570, xy(1.0, 0.0)), (580, xy(0.0, -1.0)))
  tab = open_crevice("Turn of the Tide")
  tab.resize(500, height)
  wait(100ms)
  layout = Layout(crevice_named("Turn of the Tide"), 0)
  camera = camera_of(tab, layout)
  crab = camera.middle + way * ((layout.morsels[0].x + 12.0) * camera.scale)
  expect is_crab(tab.color_at(css("canvas"), crab.x, crab.y))
}
