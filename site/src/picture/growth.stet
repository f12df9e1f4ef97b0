// Boulders, and the things that grow on them.
import browser
import math { pi, tau }
import random { Rng }
import ./palette { Palette }
import ./shapes { Color, Pen, curve, disc, gradient, oval, placed, shadow, trace_blob }
import ./vector { Vector, heading, mix, xy }

pub fn between(edit rng: Rng, low: F64, high: F64) -> F64 { mix(low, high, rng.float()) }

// `size` is half of the boulder's width and height.
pub fn draw_boulder(pen: Pen, edit rng: Rng, at: Vector, size: Vector, color: Color) {
  var corners = List<Vector>()
  for i in 0..8 {
    way = heading((F64(i) + between(edit rng, -0.3, 0.3)) * tau / 8.0)
      * between(edit rng, 0.98, 1.2)
    corners.push(at + xy(way.x * size.x, way.y * size.y))
  }

  draw_stone(pen, edit rng, corners, at, size, color)
}

// Fills an outline with stone that's lit from above.
pub fn draw_stone(
  pen: Pen,
  edit rng: Rng,
  corners: [Vector],
  at: Vector,
  size: Vector,
  color: Color,
) {
  tint = Color { ..color, hue: color.hue + between(edit rng, -9.0, 9.0) }.lit(
    between(edit rng, 0.92, 1.08)
  )
  shapes.blob(pen, corners.map(corner => corner + xy(1.0, 5.0)), shadow.faded(0.3))
  pen.save()
  shapes.blob(pen, corners, tint.lit(1.32))
  pen.clip()
  trace_blob(pen, corners.map(corner => corner + xy(3.0, 6.0)))
  pen.fill_style = gradient(pen, at - xy(size.x * 0.3, size.y), at + xy(size.x * 0.3, size.y), [
    tint.lit(1.08), tint.lit(0.62),
  ])
  pen.fill()
  for _ in 0..5 {
    pore = at + xy(between(edit rng, -0.8, 0.8) * size.x, between(edit rng, -0.5, 0.8) * size.y)
    width = between(edit rng, 2.0, 6.0)
    oval(pen, pore, width, width * 0.65, shadow.faded(0.16))
  }

  pen.restore()
}

// Some kind of coral or sponge, which grows from `at` and leans by `angle` from upright.
pub fn draw_growth(
  pen: Pen,
  edit rng: Rng,
  at: Vector,
  angle: F64,
  scale: F64,
  palette: Palette,
  light: F64,
) {
  color = palette.growth[rng.below(palette.growth.size)].lit(light)
  kind = rng.below(4)
  placed(pen, at, angle, scale, () => {
    match kind {
      0 => draw_branch(pen, edit rng, Vector {}, -pi / 2.0, 4, color)
      1 => draw_tubes(pen, edit rng, color)
      2 => draw_anemone(pen, edit rng, color)
      else => draw_fan(pen, edit rng, color)
    }
  })
}

pub fn draw_branch(pen: Pen, edit rng: Rng, from: Vector, angle: F64, forks: Int, color: Color) {
  to = from + heading(angle) * (between(edit rng, 8.0, 15.0) + 1.5 * F64(forks))
  curve(pen, [from, to], 2.6 + 1.3 * F64(forks), color.lit(1.1 - 0.09 * F64(forks)))
  if forks <= 1 { return }
  for side in [-1.0, 1.0] {
    draw_branch(pen, edit rng, to, angle + side * between(edit rng, 0.25, 0.65), forks - 1, color)
  }
}

fn draw_tubes(pen: Pen, edit rng: Rng, color: Color) {
  for lean in [-0.45, 0.4, -0.12, 0.16] {
    top = heading(lean - pi / 2.0) * between(edit rng, 22.0, 50.0)
    curve(pen, [xy(lean * 18.0, 4.0), top], 12.0, color.lit(0.6))
    curve(pen, [xy(lean * 18.0 - 1.0, 4.0), top - xy(1.0, 0.0)], 9.0, color.lit(0.85))
    oval(pen, top - xy(0.0, 2.0), 6.5, 4.0, color.lit(1.1), angle: lean)
    oval(pen, top - xy(0.0, 2.0), 4.0, 2.2, color.lit(0.35), angle: lean)
  }
}

fn draw_anemone(pen: Pen, edit rng: Rng, color: Color) {
  for i in 0..13 {
    lean = F64(i) / 6.0 - 1.0
    tip = heading(lean * 1.25 - pi / 2.0) * between(edit rng, 22.0, 36.0)
    curve(pen, [xy(lean * 7.0, 2.0), xy(lean * 9.0, -18.0), tip], 3.4, color.lit(0.8))
    disc(pen, tip, 2.6, color.lit(1.25))
  }

  oval(pen, xy(0.0, 1.0), 11.0, 6.0, color.lit(0.6))
}

fn draw_fan(pen: Pen, edit rng: Rng, color: Color) {
  var rim: List<Vector> = [xy(0.0, 8.0)]
  for i in 0..9 {
    rim.push(heading(F64(i - 4) * 0.24 - pi / 2.0) * between(edit rng, 48.0, 62.0))
  }

  shapes.blob(pen, rim, color.lit(0.8).faded(0.45))
  for tip in rim[1..] {
    curve(pen, [xy(0.0, 4.0), xy(0.0, -16.0), tip * 0.93], 1.8, color.lit(0.95))
  }
}
