// The line that the eel lies along, before any knots are drawn in it.
import math { pi }
import ../rules/body { neck }
import ../rules/rocks { Rock }
import ./layout { Layout, units }
import ./vector { Vector, ease, heading, mix, xy }

pub const head_length = 86.0
const step = 6.0
const neck_steps = 48

// The points are a step apart. They run from the tip of the tail to the back of the head.
// There isn't room to draw all of a slack neck, so it's drawn at `neck_scale` times its length.
pub data Spine { points: List<Vector>, length: F64, neck_scale: F64 }

// `reach` is how far from the tail the snout could be, if the eel stretched out.
pub fn Spine.new(layout: Layout, rocks: [Rock], snout: Vector, reach: F64, time: F64) -> Spine {
  slack = max(reach - units(neck) - (snout - layout.neck()).length(), 0.0)
  var points = List<Vector>(), length = 0.0
  while length < units(neck) {
    points.push(layout.route(length) + xy(0.0, sway(length, rocks, slack, time)))
    length += step
  }

  coil = coil_of_neck(layout.neck(), snout, slack, time)
  coil_step = (coil[1] - coil[0]).length()
  coil_length = coil_step * F64(neck_steps)
  for i in 0..(coil_length / step).to_int_clamped(0, 200) + 3 {
    points.push(along(coil, F64(i) * step / coil_step))
  }

  Spine {
    points,
    length: length + coil_length,
    neck_scale: coil_length / (reach - units(neck) - head_length),
  }
}

// The current rocks the body wherever the rocks leave it room.
fn sway(length: F64, rocks: [Rock], slack: F64, time: F64) -> F64 {
  var room = ease(length, units(neck), units(neck) - 110.0)
  for rock in rocks {
    // A gap is at its narrowest just ahead of where a knot jams, and leaves no room at all.
    (middle, least) = if rock.kind == :gap { (rock.at + 250, 0.0) } else { (rock.at, 0.35) }
    clearance = (length - units(middle)).abs() - units(rock.width) / 2.0
    room *= mix(least, 1.0, ease(clearance, -10.0, 130.0))
  }

  looseness = mix(6.0, 24.0, ease(slack, 0.0, 300.0)) + 22.0 * ease(length, 170.0, -40.0)
  room * looseness * (length / 52.0 + time * 2.6).sin()
}

// A wave in the neck takes up its slack, so each knot can be seen to pull it straighter.
fn coil_of_neck(base: Vector, snout: Vector, slack: F64, time: F64) -> List<Vector> {
  chord = snout - base - (snout - base).unit() * head_length
  swing = 1.85 * (slack / (slack + 260.0)).sqrt() * ease(chord.length(), 0.0, 250.0)
  bends = mix(2.0, 3.0, ease(chord.length(), 120.0, 330.0))
  var points: List<Vector> = [Vector {}]
  for i in 0..neck_steps {
    share = (F64(i) + 0.5) / F64(neck_steps)
    wave = swing * (pi * share).sin().pow(0.8) * (bends * pi * (share - 0.5) + time * 1.7).sin()
    points.push(points[i] + heading(wave - chord.angle() * ease(share, 0.25, 0.0)))
  }

  // Turn and stretch the wave so that it ends at the back of the head.
  end = points[neck_steps]
  forward = heading(chord.angle() - end.angle()) * (chord.length() / end.length())
  points.map(point => base + forward * point.x + forward.across() * point.y)
}

// The point at a fractional index. Past either end, the line runs straight on.
fn along(points: [Vector], index: F64) -> Vector {
  before = index.to_int_clamped(0, points.size - 2)
  points[before].toward(points[before + 1], index - F64(before))
}

pub fn Spine.at(self, length: F64) -> Vector { along(@points, length / step) }

pub fn Spine.direction(self, length: F64) -> Vector {
  (@at(length + 2.0 * step) - @at(length - 2.0 * step)).unit()
}

// How far along the spine a point is drawn, given its true distance from the tail, and the reverse.
pub fn Spine.drawn_length(self, length: F64) -> F64 {
  min(length, units(neck)) + max(length - units(neck), 0.0) * @neck_scale
}

pub fn Spine.true_length(self, drawn: F64) -> F64 {
  min(drawn, units(neck)) + max(drawn - units(neck), 0.0) / @neck_scale
}
