// What the current moves: sunlight, weed, far-off fish and drifting specks.
import browser
import ./camera { Camera }
import ./flow { Flow }
import ./palette { Palette }
import ./scenery { floor_height }
import ./shapes { Pen, curve, disc, gradient, oval, polygon, white }
import ./vector { Vector, xy }

// A number from 0 to 1 that looks random, and is always the same for the same arguments.
pub fn scatter(index: Int, salt: F64) -> F64 {
  ((F64(index) * 127.1 + salt * 311.7).sin() * 43758.5453).floor_mod(1.0)
}

// This draws in the window's own pixels, so that the light comes from above on any screen.
pub fn draw_sunbeams(pen: Pen, camera: Camera, palette: Palette, time: F64) {
  (width, height) = (camera.width, camera.height)
  for i in 0..6 {
    x = width * (0.1 + 0.14 * F64(i) + 0.025 * (time * 0.21 + F64(i) * 2.0).sin())
    spread = width * (0.012 + 0.022 * scatter(i, 1.0))
    foot = x + (x - width * 0.42) * 0.5 + height * 0.12
    light = white.faded(palette.sunlight * (0.65 + 0.35 * (time * 0.6 + F64(i) * 1.7).sin()))
    shapes.trace_line(pen, [
      xy(x - spread, 0.0),
      xy(x + spread, 0.0),
      xy(foot + 2.4 * spread, height),
      xy(foot - 2.4 * spread, height),
    ])
    pen.fill_style = gradient(pen, Vector {}, xy(0.0, height * 0.85), [light, light.faded(0.0)])
    pen.fill()
  }
}

pub fn draw_shoal(pen: Pen, corner: Vector, palette: Palette, flow: Flow, time: F64) {
  swum = time * 30.0 - 0.25 * flow.travel
  color = palette.depths.faded(0.4)
  for i in 0..16 {
    x = corner.x
      + 200.0
      - (swum + 700.0 + 260.0 * scatter(i, 2.0)).floor_mod(2.0 * corner.x + 400.0)
    at = xy(x, -250.0 + 90.0 * scatter(i, 3.0) + 22.0 * (x / 120.0).sin())
    flick = 2.0 * (time * 9.0 + F64(i)).sin()
    oval(pen, at, 9.0, 3.6, color)
    polygon(pen, [at + xy(8.0, 0.0), at + xy(15.0, flick - 4.0), at + xy(15.0, flick + 4.0)], color)
  }
}

pub fn draw_weed(pen: Pen, corner: Vector, palette: Palette, flow: Flow, time: F64) {
  for i in 0..26 {
    root = xy((2.0 * scatter(i / 2, 4.0) - 1.0) * corner.x + 16.0 * F64(i % 2), floor_height + 20.0)
    height = 110.0 + 130.0 * scatter(i, 5.0)
    var left = List<Vector>(), right = List<Vector>()
    for joint in 0..=8 {
      share = F64(joint) / 8.0
      sway = share * (20.0 * (time * 1.15 - share * 4.0 + F64(i)).sin() - 26.0 * share)
      lean = 0.7 * flow.strength * share * share * height
      at = root + xy(sway + lean, -share * height)
      width = 9.0 * (share * 2.6 + 0.54).sin()
      left.push(at - xy(width, 0.0))
      right.insert(0, at + xy(width, 0.0))
    }

    shapes.blob(pen, left + right, palette.weed.lit(0.75 + 0.4 * scatter(i, 6.0)).faded(0.85))
  }
}

// Streaks of foam, each with a bright head that points the way that the tide is running.
pub fn draw_streaks(pen: Pen, corner: Vector, flow: Flow) {
  if flow.strength == 0.0 { return }
  span = 2.0 * corner.x + 400.0
  for i in 0..44 {
    nearness = scatter(i, 10.0)
    x = (span * scatter(i, 11.0) + flow.travel * (0.7 + 0.8 * nearness)).floor_mod(span)
      - span / 2.0
    head = xy(x, (2.0 * scatter(i, 12.0) - 1.0) * corner.y + 9.0 * (x / 110.0).sin())
    trail = xy(flow.strength * (70.0 + 110.0 * nearness), 0.0)
    foam = white.faded(flow.strength.abs() * (0.1 + 0.1 * nearness))
    for share in [1.0, 0.35] {
      curve(pen, [head, head - trail * share], 2.0 + 2.5 * nearness, foam)
    }
  }
}

pub fn draw_specks(pen: Pen, corner: Vector, flow: Flow, time: F64) {
  for i in 0..46 {
    nearness = scatter(i, 7.0)
    travel = (time * 14.0 + 16.0 * (time * 1.15).sin() - 0.5 * flow.travel) * (0.6 + 2.0 * nearness)
    x = corner.x - (2.0 * corner.x * scatter(i, 8.0) + travel).floor_mod(2.0 * corner.x)
    y = (2.0 * scatter(i, 9.0) - 1.0) * corner.y + 12.0 * (time * 0.7 + F64(i)).sin()
    disc(pen, xy(x, y), 0.9 + 1.5 * nearness, white.faded(0.14 + 0.2 * nearness))
  }
}
