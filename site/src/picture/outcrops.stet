// The rocks that the eel's body runs past, each on a pillar that rises from the floor or hangs from
// the roof.
import browser
import math { pi, tau }
import random { Rng }
import ../rules/rocks { Rock }
import ./growth { between, draw_boulder, draw_growth, draw_stone }
import ./layout { Layout, units }
import ./palette { Palette }
import ./shapes { Pen, curve, disc, hsl, placed, polygon }
import ./vector { Vector, heading, xy }

// A knot stands this far out from the spine, so that's where a rock has to be for it to touch.
pub const clearance = 39.0

pub const sand = hsl(42.0, 62.0, 80.0)
pub const pink = hsl(338.0, 84.0, 68.0)

// The side of the body that a rock is on, where 1 is below it and -1 is above.
pub fn side_of(rock: Rock, index: Int) -> F64 {
  if index % 2 == 1 and rock.kind != :coral { -1.0 } else { 1.0 }
}

// The line along which a knot touches a rock.
pub fn face_of(rock: Rock, side: F64, layout: Layout) -> List<Vector> {
  List.filled_by(7, i => {
    place = rock.start() + rock.width * i / 6
    layout.place(place) + layout.direction(place).across() * (side * (clearance + 4.0))
  })
}

// `edge` is how far from the middle the top and the bottom of the window are.
pub fn draw_outcrops(
  pen: Pen,
  edit rng: Rng,
  rocks: [Rock],
  layout: Layout,
  palette: Palette,
  edge: F64,
) {
  for index, rock in rocks {
    side = side_of(rock, index)
    face = face_of(rock, side, layout)
    match rock.kind {
      :ledge => {
        draw_pillar(
          pen,
          edit rng,
          face[3] + xy(0.0, side * 48.0),
          units(rock.width) * 0.36,
          side * edge,
          palette,
        )
        draw_ledge(pen, edit rng, face, side, palette)
      }
      :coral => {
        draw_pillar(pen, edit rng, face[3] + xy(0.0, 72.0), 34.0, edge, palette)
        placed(
          pen,
          face[3],
          (face[6] - face[0]).angle(),
          1.0,
          () => draw_brain_coral(pen, units(rock.width) / 2.0 + 10.0),
        )
      }
      :urchin => {
        draw_pillar(pen, edit rng, face[3] + xy(0.0, side * 66.0), 24.0, side * edge, palette)
        draw_urchin(pen, edit rng, face[3] + xy(0.0, side * 24.0), units(rock.width) / 2.0 + 12.0)
      }
      :gap => draw_gap(pen, edit rng, rock, layout, palette, edge)
    }
  }
}

// A stack of boulders from `top` to the height `end`, which widens and darkens as it goes.
fn draw_pillar(pen: Pen, edit rng: Rng, top: Vector, width: F64, end: F64, palette: Palette) {
  side = end.sign()
  count = ((end - top.y).abs() / 42.0).to_int_clamped(0, 60) + 2
  drift = between(edit rng, 0.0, tau)
  for i in reverse 0..count {
    depth = F64(i)
    spread = width + min(depth * depth * 0.9, 70.0)
    at = top + xy(min(depth * 3.0, 14.0) * (drift + depth * 0.8).sin(), side * depth * 42.0)
    light = max(1.0 - depth * 0.06, 0.5)
    if i >= 2 and rng.chance(0.75) {
      flank = if rng.chance(0.5) { 1.0 } else { -1.0 }
      root = at + xy(flank * spread * 0.85, 0.0)
      draw_growth(pen, edit rng, root, flank * 0.8, between(edit rng, 0.65, 1.0), palette, light)
    }

    if spread > 52.0 {
      for flank in [-0.5, 0.5] {
        draw_boulder(
          pen,
          edit rng,
          at + xy(flank * spread, flank * 14.0),
          xy(spread * 0.62, 34.0),
          palette.rock.lit(light),
        )
      }
    } else {
      draw_boulder(pen, edit rng, at, xy(spread, 32.0), palette.rock.lit(light))
    }
  }
}

// A flat slab, with a pale face that's exactly as long as a knot can brace on it.
fn draw_ledge(pen: Pen, edit rng: Rng, face: [Vector], side: F64, palette: Palette) {
  (first, last) = (face[0], face[face.size - 1])
  along = (last - first).unit()
  out = along.across() * side
  corners = [first - along * 22.0]
    + face.map(point => point - out * 2.0)
    + [last + along * 22.0, last + out * 34.0, face[3] + out * 52.0, first + out * 34.0]
  draw_stone(
    pen,
    edit rng,
    corners,
    face[3] + out * 20.0,
    xy((last - first).length() / 2.0, 26.0),
    palette.rock.lit(1.25),
  )
  curve(pen, face.map(point => point + out * 3.0), 9.0, sand.lit(0.7))
  curve(pen, face, 7.0, sand)
}

// The top of the coral is at the origin.
fn draw_brain_coral(pen: Pen, width: F64) {
  dome = [
    xy(-width, -4.0),
    xy(0.0, -6.0),
    xy(width, -4.0),
    xy(width + 8.0, 44.0),
    xy(width * 0.5, 66.0),
    xy(-width * 0.5, 66.0),
    xy(-width - 8.0, 44.0),
  ]
  pen.save()
  shapes.trace_blob(pen, dome)
  pen.fill_style =
    shapes.gradient(pen, xy(0.0, -6.0), xy(0.0, 66.0), [pink.lit(1.12), pink.lit(0.6)])
  pen.fill()
  pen.clip()
  for row in 0..6 {
    y = 4.0 + F64(row) * 11.0
    groove = List.filled_by(
      24,
      i => xy(F64(i - 12) * 7.0, y + 6.0 * (F64(i) * 1.9 + F64(row) * 0.9).sin()),
    )
    curve(pen, groove, 2.6, pink.lit(0.5).faded(0.7))
  }

  pen.restore()
}

fn draw_urchin(pen: Pen, edit rng: Rng, at: Vector, radius: F64) {
  for i in 0..34 {
    way = heading(F64(i) * tau / 34.0)
    tip = at + way * (radius * between(edit rng, 0.75, 1.1))
    polygon(pen, [at + way.across() * 5.0, tip, at - way.across() * 5.0], hsl(290.0, 55.0, 14.0))
    curve(pen, [tip, tip.toward(at, 0.2)], 2.0, hsl(2.0, 95.0, 66.0))
  }

  disc(pen, at, 20.0, hsl(290.0, 55.0, 11.0))
  for i in 0..5 {
    disc(pen, at + heading(F64(i) * tau / 5.0 - pi / 2.0) * 10.0, 2.2, hsl(2.0, 95.0, 66.0))
  }
}

// Where a gap's two rocks come closest. They stand just ahead of the middle of a jammed knot.
pub fn jaw_of(rock: Rock, side: F64, layout: Layout) -> List<Vector> {
  (at, along) = (layout.place(rock.at), layout.direction(rock.at))
  [xy(6.0, 52.0), xy(36.0, 42.0), xy(48.0, 21.0), xy(70.0, 23.0)].map(point => {
    at + along * point.x + along.across() * (side * point.y)
  })
}

fn draw_gap(pen: Pen, edit rng: Rng, rock: Rock, layout: Layout, palette: Palette, edge: F64) {
  for side in [-1.0, 1.0] {
    jaw = jaw_of(rock, side, layout)
    middle = jaw[2] + xy(0.0, side * 44.0)
    draw_pillar(pen, edit rng, middle + xy(0.0, side * 44.0), 46.0, side * edge, palette)
    corners = [middle + xy(-66.0, -side * 8.0)] + jaw[1..] + [
      jaw[3] + xy(24.0, side * 6.0),
      middle + xy(52.0, side * 34.0),
      middle + xy(-40.0, side * 48.0),
    ]
    draw_stone(pen, edit rng, corners, middle, xy(50.0, 44.0), palette.rock.lit(1.25))
    curve(pen, jaw, 7.0, sand)
  }
}
