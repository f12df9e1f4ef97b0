// The few shapes that everything is drawn with.
import browser
import math { tau }
import ./vector { Vector }

pub type Pen = CanvasRenderingContext2D

pub data Color { hue: F64, saturation: F64, lightness: F64, alpha: F64 = 1.0 }

pub fn hsl(hue: F64, saturation: F64, lightness: F64) -> Color {
  Color { hue, saturation, lightness }
}

pub fn Color.faded(self, share: F64) -> Color { Color { ..self, alpha: @alpha * share } }

pub fn Color.lit(self, factor: F64) -> Color {
  Color { ..self, lightness: min(@lightness * factor, 100.0) }
}

pub fn Color.css(self) -> Text {
  "hsl({@hue.round()} {@saturation.round()}% {@lightness.to_fixed(1)}% / {@alpha.to_fixed(3)})"
}

pub const white = hsl(0.0, 0.0, 100.0)
pub const shadow = hsl(225.0, 60.0, 6.0)

pub fn fill(pen: Pen, color: Color) {
  pen.fill_style = color.css()
  pen.fill()
}

pub fn stroke(pen: Pen, width: F64, color: Color) {
  pen.stroke_style = color.css()
  pen.line_width = width
  pen.line_cap = :round
  pen.line_join = :round
  pen.stroke()
}

pub fn oval(pen: Pen, at: Vector, width: F64, height: F64, color: Color, angle: F64 = 0.0) {
  pen.begin_path()
  pen.ellipse(at.x, at.y, width, height, angle, 0, tau)
  fill(pen, color)
}

pub fn disc(pen: Pen, at: Vector, radius: F64, color: Color) {
  oval(pen, at, radius, radius, color)
}

pub fn ring(pen: Pen, at: Vector, radius: F64, width: F64, color: Color) {
  pen.begin_path()
  pen.arc(at.x, at.y, radius, 0, tau)
  stroke(pen, width, color)
}

// A soft light that fades to nothing at `radius`.
pub fn glow(pen: Pen, at: Vector, radius: F64, color: Color) {
  light = pen.create_radial_gradient(at.x, at.y, 0, at.x, at.y, radius)
  light.add_color_stop(0, color.css())
  light.add_color_stop(0.45, color.faded(0.4).css())
  light.add_color_stop(1, color.faded(0.0).css())
  pen.fill_style = light
  pen.fill_rect(at.x - radius, at.y - radius, 2.0 * radius, 2.0 * radius)
}

pub fn gradient(pen: Pen, from: Vector, to: Vector, colors: [Color]) -> CanvasGradient {
  blend = pen.create_linear_gradient(from.x, from.y, to.x, to.y)
  for i, color in colors {
    blend.add_color_stop(F64(i) / F64(colors.size - 1), color.css())
  }

  blend
}

pub fn trace_line(pen: Pen, points: [Vector]) {
  pen.begin_path()
  for point in points { pen.line_to(point.x, point.y) }
}

pub fn polygon(pen: Pen, points: [Vector], color: Color) {
  trace_line(pen, points)
  fill(pen, color)
}

// A line from the first point to the last, which bends toward those between.
pub fn curve(pen: Pen, points: [Vector], width: F64, color: Color) {
  pen.begin_path()
  pen.move_to(points[0].x, points[0].y)
  for i in 1..points.size {
    end = if i + 2 >= points.size {
      points[points.size - 1]
    } else {
      points[i].toward(points[i + 1], 0.5)
    }

    pen.quadratic_curve_to(points[i].x, points[i].y, end.x, end.y)
    if i + 2 >= points.size { break }
  }

  stroke(pen, width, color)
}

// The outline of a polygon whose corners are rounded off.
pub fn trace_blob(pen: Pen, corners: [Vector]) {
  start = corners[corners.size - 1].toward(corners[0], 0.5)
  pen.begin_path()
  pen.move_to(start.x, start.y)
  for i, corner in corners {
    end = corner.toward(corners[(i + 1) % corners.size], 0.5)
    pen.quadratic_curve_to(corner.x, corner.y, end.x, end.y)
  }

  pen.close_path()
}

pub fn blob(pen: Pen, corners: [Vector], color: Color) {
  trace_blob(pen, corners)
  fill(pen, color)
}

// Runs `draw` with the origin at `at`, and the axes turned and scaled.
pub fn placed(pen: Pen, at: Vector, angle: F64, scale: F64, draw: fn()) {
  pen.save()
  pen.translate(at.x, at.y)
  pen.rotate(angle)
  pen.scale(scale, scale)
  draw()
  pen.restore()
}
