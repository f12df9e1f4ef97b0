// The marks that help with timing: the glimmer, the rings that it leaves, and the count to a bite.
import browser
import math { pi, tau }
import ../rules/body { neck }
import ../rules/glimmer { Glimmer, Light }
import ../rules/hunt { Hunt }
import ../rules/rocks { Brace, Landing }
import ../rules/verdict { Verdict }
import ./layout { Layout, count_radius, count_thickness, dots_thickness, units }
import ./outcrops { face_of, jaw_of, side_of }
import ./shapes { Color, Pen, curve, disc, glow, hsl, placed, ring, shadow, stroke, white }
import ./spine { Spine }
import ./vector { Vector, ease, mix, xy }

pub const mint = hsl(140.0, 100.0, 72.0)
pub const alarm = hsl(2.0, 100.0, 66.0)

// The glimmer's ring and those that it leaves are this large, which goes just round a knot.
const ring_radius = 46.0

pub fn color_of(brace: Brace) -> Color {
  if brace == :on_urchin { alarm } else if brace.pull > 0 { mint } else { white }
}

// The eel's own knots shine while they're braced, and so do the rocks that they're pushing on.
pub fn draw_knot_lights(pen: Pen, hunt: Hunt, layout: Layout) {
  for i, brace in rocks.braces(hunt.body, hunt.crevice.rocks) {
    if brace != :loose {
      glow(
        pen,
        layout.place(hunt.body.knots[i].at),
        if hunt.is_holding() { 125.0 } else { 88.0 },
        color_of(brace).faded(0.8),
      )
    }
  }
}

pub fn draw_rock_lights(pen: Pen, hunt: Hunt, layout: Layout) {
  for index, rock in hunt.crevice.rocks {
    if not hunt.body.knots.any(knot => rock.start() <= knot.at <= rock.end()) { continue }
    match rock.kind {
      :ledge | :coral => curve(pen, face_of(rock, side_of(rock, index), layout), 8.0, mint)
      :gap => for side in [-1.0, 1.0] { curve(pen, jaw_of(rock, side, layout), 8.0, mint) }
      :urchin => {}
    }
  }
}

table color_of_light(light: Light) -> Color {
  :white => white
  :green => mint
  :red   => alarm
}

// `lag` is how far the glimmer has run since the last tick.
pub fn draw_glimmer(pen: Pen, glimmer: Glimmer, spine: Spine, lag: F64, strength: F64) {
  is_resting = glimmer.landing.brace is :jammed | :piled
  length = spine.drawn_length(units(glimmer.landing.at) - if is_resting { 0.0 } else { lag })
  at = spine.at(length)
  color = color_of_light(glimmer.light).faded(strength * ease(spine.length - length, -30.0, 50.0))
  glow(pen, at, if glimmer.light == :white { 52.0 } else { 84.0 }, color.faded(0.85))
  ring(pen, at, ring_radius, 9.0, shadow.faded(0.25 * color.alpha))
  ring(pen, at, ring_radius, if glimmer.light == :white { 3.0 } else { 7.0 }, color)
  disc(pen, at, 7.0, white.faded(color.alpha))
}

// A dashed ring shows where each knot will be at the moment that decides the bite. `turn` is how
// far the picture is turned.
pub fn draw_landings(pen: Pen, landings: [Landing], layout: Layout, turn: F64) {
  for landing in landings {
    if landing.at > neck { continue }
    (at, color) = (layout.place(landing.at), color_of(landing.brace))
    pen.set_line_dash([9.0, 9.0])
    ring(pen, at, ring_radius, 3.5, color.faded(0.9))
    pen.set_line_dash([0.0; 0])
    label = match landing.brace {
      :loose => "miss"
      :on_urchin => "ouch"
      else => "+{landing.brace.pull}"
    }

    placed(pen, at - xy(0.0, ring_radius + 22.0), -turn, 1.0, () => draw_tag(pen, label, color))
  }
}

pub fn draw_tag(pen: Pen, label: Str, color: Color) {
  half_width = 5.5 * F64(label.size)
  curve(pen, [xy(-half_width, 0.0), xy(half_width, 0.0)], 30.0, shadow.faded(0.8 * color.alpha))
  pen.font = "bold 21px system-ui, sans-serif"
  pen.text_align = :center
  pen.text_baseline = :middle
  pen.fill_style = color.css()
  pen.fill_text(label, 0, 1)
}

// A ring round the morsel fills up, and the jaws close when it's full.
pub fn draw_count(pen: Pen, hunt: Hunt, at: Vector, share: F64) {
  waited = max(1.0 - (F64(hunt.ticks_to_bite) - share) / F64(hunt.crevice.lull), 0.0)
  ring(pen, at, count_radius, 4.0, white.faded(if hunt.is_holding() { 1.0 } else { 0.2 }))
  pen.begin_path()
  pen.arc(at.x, at.y, count_radius, -pi / 2.0, waited * tau - pi / 2.0)
  stroke(pen, mix(4.0, count_thickness, waited), white.faded(mix(0.6, 1.0, waited)))
}

// A row of dots for the pull that a morsel takes, lit for as much as the knots supply.
pub fn draw_dots(pen: Pen, needed: Int, bite: Verdict) {
  color = if bite.ending.is_spoiled() { alarm } else { mint }
  half_width = 10.0 * F64(needed - 1)
  curve(
    pen,
    [xy(-half_width - 1.0, 0.0), xy(half_width + 1.0, 0.0)],
    dots_thickness,
    shadow.faded(0.85),
  )
  for i in 0..needed {
    at = xy(20.0 * F64(i) - half_width, 0.0)
    if i < bite.pull { disc(pen, at, 7.5, color) } else { ring(pen, at, 6.0, 2.2, white) }
  }
}

// A red arc shows where the jaws will stop, when that's short of the morsel.
pub fn draw_shortfall(pen: Pen, layout: Layout, morsel: Vector, reach: Int) {
  (base, angle) = (layout.neck(), (morsel - layout.neck()).angle())
  radius = units(reach - neck)
  pen.set_line_dash([12.0, 12.0])
  pen.begin_path()
  pen.arc(base.x, base.y, radius, angle - 80.0 / radius, angle + 80.0 / radius)
  stroke(pen, 6.0, alarm)
  pen.set_line_dash([0.0; 0])
}
