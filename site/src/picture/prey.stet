// The morsels. Each is drawn facing left, about 64 units long, with its middle at the origin.
import browser
import ../rules/crevice { Prey }
import ./shapes { Color, Pen, blob, curve, disc, glow, hsl, oval, placed, polygon, shadow, white }
import ./vector { Vector, heading, xy }

pub fn color_of(prey: Prey) -> Color {
  match prey {
    :shrimp => hsl(8.0, 92.0, 76.0)
    :fish => hsl(200.0, 95.0, 62.0)
    :crab => hsl(14.0, 90.0, 57.0)
    :octopus => hsl(300.0, 62.0, 68.0)
    :lobster => hsl(354.0, 78.0, 54.0)
    :clam => hsl(250.0, 45.0, 76.0)
  }
}

// `wriggle` swings between -1 and 1. Only a clam can be cracked.
pub fn draw_prey(pen: Pen, prey: Prey, wriggle: F64, is_cracked: Bool) {
  color = color_of(prey)
  match prey {
    :shrimp => draw_shrimp(pen, color, wriggle)
    :fish => draw_fish(pen, color, wriggle)
    :crab => draw_crab(pen, color, wriggle)
    :octopus => draw_octopus(pen, color, wriggle)
    :lobster => draw_lobster(pen, color, wriggle)
    :clam => draw_clam(pen, color, wriggle, is_cracked)
  }
}

fn draw_eye(pen: Pen, at: Vector, radius: F64) {
  disc(pen, at, radius, white)
  disc(pen, at - xy(radius * 0.3, 0.0), radius * 0.55, shadow)
}

fn draw_shrimp(pen: Pen, color: Color, wriggle: F64) {
  for lift in [-22.0, -8.0] {
    curve(
      pen,
      [xy(-20.0, -6.0), xy(-36.0, lift - 6.0), xy(-52.0, lift + 6.0 * wriggle)],
      1.4,
      color,
    )
  }

  for x in [-14.0, -7.0, 0.0, 7.0] {
    curve(pen, [xy(x, 0.0), xy(x - 4.0 + 3.0 * wriggle, 15.0)], 1.8, color.lit(0.85))
  }

  polygon(pen, [xy(22.0, 12.0), xy(6.0, 20.0 + 2.0 * wriggle), xy(17.0, 27.0)], color.lit(0.85))
  for i in reverse 0..5 {
    at = xy(3.0, 10.0) + heading(F64(i) * 0.42 - 1.6) * 19.0
    disc(pen, at, 11.0 - 1.3 * F64(i), color.lit(if i % 2 == 0 { 0.9 } else { 1.12 }))
  }

  blob(pen, [xy(-36.0, -5.0), xy(-8.0, -22.0), xy(6.0, -16.0), xy(4.0, 4.0), xy(-14.0, 5.0)], color)
  draw_eye(pen, xy(-16.0, -11.0), 4.4)
}

fn draw_fish(pen: Pen, color: Color, wriggle: F64) {
  fins = hsl(50.0, 98.0, 62.0)
  polygon(
    pen,
    [xy(16.0, 0.0), xy(38.0, -14.0 + 4.0 * wriggle), xy(33.0, 0.0), xy(38.0, 14.0 + 4.0 * wriggle)],
    fins,
  )
  oval(pen, xy(2.0, 0.0), 17.0, 22.0, fins, angle: 0.2)
  oval(pen, xy(-3.0, 0.0), 26.0, 17.0, color)
  curve(pen, [xy(-8.0, -14.0), xy(-2.0, 0.0), xy(-8.0, 14.0)], 3.0, color.lit(0.6))
  oval(pen, xy(5.0, 4.0), 8.0, 4.0, fins, angle: 0.5 + 0.4 * wriggle)
  draw_eye(pen, xy(-16.0, -4.0), 5.2)
}

fn draw_claw(pen: Pen, shoulder: Vector, wrist: Vector, angle: F64, scale: F64, color: Color) {
  curve(pen, [shoulder, wrist], 5.0, color.lit(0.8))
  placed(pen, wrist, angle, scale, () => {
    blob(
      pen,
      [
        xy(4.0, -6.0), xy(-10.0, -11.0), xy(-25.0, -2.0), xy(-7.0, -1.0), xy(-7.0, 1.0),
        xy(-21.0, 6.0), xy(-6.0, 9.0), xy(4.0, 5.0),
      ],
      color.lit(1.08),
    )
  })
}

fn draw_crab(pen: Pen, color: Color, wriggle: F64) {
  for side in [-1.0, 1.0] {
    for x in [0.0, 10.0, 20.0] {
      curve(
        pen,
        [xy(x, 0.0), xy(x + 4.0 + 2.0 * wriggle, side * 26.0), xy(x + 14.0, side * 30.0)],
        3.4,
        color.lit(0.75),
      )
    }

    draw_claw(
      pen,
      xy(0.0, side * 12.0),
      xy(-14.0, side * 19.0),
      side * (0.25 + 0.25 * wriggle),
      1.0,
      color,
    )
  }

  oval(pen, xy(8.0, 0.0), 18.0, 21.0, color)
  oval(pen, xy(11.0, -4.0), 10.0, 12.0, color.lit(1.16))
  for y in [-6.5, 6.5] { draw_eye(pen, xy(-9.0, y), 5.0) }
}

fn draw_octopus(pen: Pen, color: Color, wriggle: F64) {
  for arm in [-2.0, 2.0, -1.0, 1.0, 0.0] {
    curl = (arm * 1.7).cos() * 7.0 * wriggle
    tentacle = [
      xy(4.0, arm * 4.0),
      xy(-14.0, arm * 6.0 + curl),
      xy(-22.0, arm * 13.0 - curl),
      xy(-36.0 + arm.abs() * 4.0, arm * 13.0 + curl),
    ]
    curve(pen, tentacle, 6.5, color.lit(0.92 - 0.08 * arm.abs()))
  }

  oval(pen, xy(16.0, -1.0), 25.0, 22.0, color)
  for (x, y) in [(24.0, -11.0), (31.0, 0.0), (21.0, 7.0)] {
    disc(pen, xy(x, y), 3.2, color.lit(1.2))
  }

  for y in [-8.0, 7.0] { draw_eye(pen, xy(1.0, y), 6.0) }
}

fn draw_lobster(pen: Pen, color: Color, wriggle: F64) {
  for i in reverse 0..5 {
    oval(pen, xy(24.0 + 9.0 * F64(i), 0.0), 8.0, 13.0 - F64(i), color.lit(0.85 - 0.1 * F64(i)))
  }

  for side in [-1.0, 1.0] {
    curve(
      pen,
      [xy(-10.0, side * 3.0), xy(-44.0, side * 6.0), xy(-58.0, side * (30.0 + 8.0 * wriggle))],
      1.6,
      color.lit(1.3),
    )
    for x in [8.0, 16.0, 24.0] {
      curve(pen, [xy(x, 0.0), xy(x + 7.0, side * 27.0)], 2.8, color.lit(0.7))
    }

    draw_claw(
      pen,
      xy(6.0, side * 8.0),
      xy(-9.0, side * 20.0),
      side * (0.1 + 0.15 * wriggle),
      1.35,
      color,
    )
  }

  oval(pen, xy(7.0, 0.0), 22.0, 14.0, color)
  oval(pen, xy(10.0, -4.0), 13.0, 5.0, color.lit(1.22))
  for y in [-6.0, 6.0] { draw_eye(pen, xy(-10.0, y), 4.4) }
}

// A cracked clam gapes, and its flesh glows, which shows even where it's only a few pixels long.
fn draw_clam(pen: Pen, color: Color, wriggle: F64, is_cracked: Bool) {
  hinge = xy(30.0, 0.0)
  gape = if is_cracked { 0.42 + 0.04 * wriggle } else { 0.0 }
  if is_cracked {
    flesh = hsl(28.0, 100.0, 58.0)
    glow(pen, xy(-8.0, 0.0), 70.0, flesh.faded(0.8))
    oval(pen, xy(-2.0, 0.0), 29.0, 19.0, flesh)
    for y in [-6.0, 6.0] { draw_eye(pen, xy(-18.0, y), 4.8) }
  }

  for side in [-1.0, 1.0] {
    placed(pen, hinge, -side * gape, 1.0, () => draw_shell(pen, color, side, is_cracked))
  }
}

// One half of a clam, with its hinge at the origin. `side` is -1 for the upper half.
fn draw_shell(pen: Pen, color: Color, side: F64, is_cracked: Bool) {
  rim = [
    (6.0, 0.0), (6.0, 0.0), (-62.0, 0.0), (-66.0, 0.0), (-60.0, 21.0), (-32.0, 31.0), (-4.0, 16.0),
  ]
  blob(pen, rim.map(((x, y)) => xy(x, side * y)), color.lit(0.95 - 0.1 * side))
  for (x, y) in [(-57.0, 10.0), (-48.0, 20.0), (-33.0, 25.0)] {
    curve(pen, [xy(-2.0, side * 3.0), xy(x, side * y)], 1.8, color.lit(0.68))
  }

  curve(pen, [xy(2.0, 0.0), xy(-62.0, 0.0)], 3.0, color.lit(0.35))
  if is_cracked {
    crack = [(-40.0, 0.0), (-32.0, 9.0), (-40.0, 15.0), (-30.0, 26.0)]
    shapes.trace_line(pen, crack.map(((x, y)) => xy(x, side * y)))
    shapes.stroke(pen, 3.5, shadow)
  }
}
