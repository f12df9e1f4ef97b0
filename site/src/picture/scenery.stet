// The parts of a crevice that never move. They're painted once, on a layer behind the eel and a
// layer in front of it.
import browser
import math { pi }
import random { Rng }
import ../rules/rocks { Rock }
import ./camera { Camera }
import ./growth { between, draw_boulder, draw_branch, draw_growth }
import ./layout { Layout }
import ./outcrops { draw_outcrops }
import ./palette { Palette }
import ./shapes { Color, Pen, glow, gradient, oval, placed, polygon, shadow, white }
import ./vector { Vector, ease, xy }

pub const floor_height = 300.0

pub fn paint_back(pen: Pen, camera: Camera, layout: Layout, palette: Palette) {
  camera.aim_at_window(pen)
  pen.fill_style =
    gradient(pen, Vector {}, xy(0.0, camera.height), [palette.shallows, palette.depths])
  pen.fill_rect(0, 0, camera.width, camera.height)
  glow(
    pen,
    xy(camera.width * 0.42, -camera.height * 0.1),
    camera.height * 0.8,
    white.faded(palette.sunlight * 2.2),
  )

  camera.aim_at_picture(pen)
  var rng = random.new(layout.seed)
  paint_distant_reef(pen, edit rng, camera.corner(), 110.0, palette.depths.faded(0.3))
  paint_distant_reef(pen, edit rng, camera.corner(), 210.0, palette.depths.lit(0.85).faded(0.6))
  for morsel in layout.morsels {
    pen.fill_style =
      gradient(pen, morsel - xy(10.0, 0.0), morsel + xy(50.0, 0.0), [shadow.faded(0.0), shadow])
    pen.fill_rect(morsel.x - 10.0, morsel.y - 48.0, 130.0, 96.0)
  }
}

// A ridge in the haze, with corals along its top.
fn paint_distant_reef(pen: Pen, edit rng: Rng, corner: Vector, height: F64, color: Color) {
  var ridge: List<Vector> = [corner + xy(200.0, 400.0), xy(-corner.x - 200.0, corner.y + 400.0)]
  var x = -corner.x - 200.0
  while x < corner.x + 200.0 {
    ridge.push(xy(x, height + between(edit rng, -45.0, 45.0) + 70.0 * (x / 190.0 + height).sin()))
    x += between(edit rng, 40.0, 90.0)
  }

  shapes.blob(pen, ridge, color)
  for top in ridge[2..] {
    if rng.chance(0.35) {
      placed(pen, top + xy(0.0, 8.0), 0.0, between(edit rng, 0.8, 1.4), () => {
        draw_branch(pen, edit rng, Vector {}, -pi / 2.0, 4, color.faded(0.6))
      })
    }
  }
}

pub fn paint_front(pen: Pen, camera: Camera, layout: Layout, rocks: [Rock], palette: Palette) {
  camera.aim_at_picture(pen)
  var rng = random.new(layout.seed)
  corner = camera.corner()
  draw_outcrops(pen, edit rng, rocks, layout, palette, corner.y)
  paint_wall(
    pen,
    edit rng,
    corner,
    -1.0,
    palette,
    y => layout.tail_x - 62.0 + 70.0 * ease(y.abs(), 150.0, 420.0),
  )
  paint_wall(pen, edit rng, corner, 1.0, palette, y => face_of_wall(layout, y))
  for morsel in layout.morsels { paint_cleft(pen, edit rng, morsel, palette) }
  paint_floor(pen, edit rng, corner, palette)
  paint_ends(pen, camera, palette)
}

// Both ends of the picture darken into solid rock, so that no edge shows when the view pans.
fn paint_ends(pen: Pen, camera: Camera, palette: Palette) {
  camera.aim_at_window(pen)
  length = if camera.is_upright() { xy(0.0, camera.height) } else { xy(camera.width, 0.0) }
  for (from, to) in [(0.0, 0.035), (1.0, 0.94)] {
    pen.fill_style =
      gradient(pen, length * from, length * to, [bedrock(palette), bedrock(palette).faded(0.0)])
    pen.fill_rect(0, 0, camera.width, camera.height)
  }
}

// The far wall passes just behind each morsel, and leans in at the top and the bottom.
fn face_of_wall(layout: Layout, y: F64) -> F64 {
  var total = 0.0, weights = 0.0
  for morsel in layout.morsels {
    weight = 1.0 / ((y - morsel.y).powi(4) + 1.0e5)
    total += morsel.x * weight
    weights += weight
  }

  total / weights + 26.0 - 130.0 * ease(y.abs(), 200.0, 460.0)
}

// `side` is -1 for the wall behind the tail and 1 for the far one. `face` gives its x at each y.
fn paint_wall(
  pen: Pen,
  edit rng: Rng,
  corner: Vector,
  side: F64,
  palette: Palette,
  face: fn(F64) -> F64,
) {
  rows = (corner.y / 26.0).to_int_clamped(0, 100) + 4
  heights = List.filled_by(rows, i => F64(i - rows / 2) * 52.0)
  far = side * (corner.x + 10.0)
  outline = heights.map(y => xy(face(y) + side * 40.0, y))
  polygon(pen, outline + [xy(far, corner.y + 200.0), xy(far, -corner.y - 200.0)], bedrock(palette))

  for layer in reverse 0..5 {
    light = 0.92 - 0.14 * F64(layer)
    for y in reverse heights {
      at = xy(
        face(y) + side * (46.0 + 74.0 * F64(layer) + between(edit rng, -8.0, 14.0)),
        y + between(edit rng, -12.0, 12.0),
      )
      draw_boulder(
        pen,
        edit rng,
        at,
        xy(between(edit rng, 46.0, 60.0), between(edit rng, 30.0, 40.0)),
        palette.rock.lit(light),
      )
      if (layer > 0 or y.abs() > 200.0) and layer < 3 and rng.chance(0.45) {
        draw_growth(
          pen,
          edit rng,
          at + xy(-side * 20.0, -20.0),
          -side * 0.5,
          between(edit rng, 0.6, 1.0),
          palette,
          light,
        )
      }
    }
  }
}

// The color of the solid rock between one crevice and the next.
pub fn bedrock(palette: Palette) -> Color { palette.rock.lit(0.27) }

// Cuts a hole in the wall for a morsel, and sets a boulder above and below it.
fn paint_cleft(pen: Pen, edit rng: Rng, morsel: Vector, palette: Palette) {
  pen.global_composite_operation = :destination_out
  oval(pen, morsel + xy(20.0, 0.0), 84.0, 40.0, white)
  pen.global_composite_operation = :source_over
  for side in [-1.0, 1.0] {
    draw_boulder(
      pen,
      edit rng,
      morsel + xy(54.0, side * 53.0),
      xy(62.0, 26.0),
      palette.rock.lit(1.15),
    )
  }
}

fn paint_floor(pen: Pen, edit rng: Rng, corner: Vector, palette: Palette) {
  polygon(
    pen,
    [
      xy(-corner.x, floor_height + 40.0),
      xy(corner.x, floor_height + 40.0),
      corner + xy(0.0, 99.0),
      xy(-corner.x, corner.y + 99.0),
    ],
    bedrock(palette),
  )
  for row in 0..4 {
    light = 0.8 - 0.14 * F64(row)
    var x = -corner.x
    while x < corner.x + 60.0 {
      at = xy(x, floor_height + 20.0 + 46.0 * F64(row) + between(edit rng, -14.0, 14.0))
      if row < 2 and rng.chance(0.7) {
        draw_growth(
          pen,
          edit rng,
          at - xy(0.0, 24.0),
          between(edit rng, -0.3, 0.3),
          between(edit rng, 0.7, 1.3),
          palette,
          light + 0.1,
        )
      }

      draw_boulder(
        pen,
        edit rng,
        at,
        xy(between(edit rng, 46.0, 70.0), 34.0),
        palette.rock.lit(light),
      )
      x += between(edit rng, 62.0, 100.0)
    }
  }
}
