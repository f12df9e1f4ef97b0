// The eel's shape: its spine, with each knot tied into it.
import ../rules/body { half_knot, reach_per_knot, segment }
import ./layout { units }
import ./spine { Spine, head_length }
import ./vector { Vector, ease, mix, xy }

// Half of a knot's length in the picture's units, where `half_knot` is in the rules' places.
pub const half_loop = units(half_knot)

// The path of an overhand knot, along and across the spine.
const overhand = [
  xy(-48.0, 0.0), xy(-30.0, 1.0), xy(-13.0, 1.0), xy(0.0, 13.0), xy(15.0, 27.0), xy(31.0, 21.0),
  xy(33.0, 0.0), xy(22.0, -23.0), xy(0.0, -31.0), xy(-22.0, -23.0), xy(-33.0, 0.0), xy(-31.0, 21.0),
  xy(-15.0, 27.0), xy(0.0, 13.0), xy(13.0, 1.0), xy(30.0, 1.0), xy(48.0, 0.0),
]

// The path has to be just as long as a knot.
expect overhand.first() == xy(-half_loop, 0.0) and overhand.last() == xy(half_loop, 0.0)

// The path passes over itself between these pairs of its points.
const overpasses = [(0, 2), (5, 7), (12, 14)]

const joints_per_bend = 4
const joint_spacing = 7.0
const tail_fin = 34.0

// A knot's middle is at `length` along the spine. `tightness` is 0 for no knot, and 1 for a full
// one.
pub data Loop { length: F64, tightness: F64 }

// `segment` counts the segments between this joint and the tail, and `squeeze` is 1 inside a knot.
pub data Joint { at: Vector, segment: F64, squeeze: F64, across: Vector = Vector {} }

// Each strand is a range of joints. They're in the order to draw them, so the later ones lie on
// top.
pub data Pose {
  spine: Spine,
  joints: List<Joint>,
  strands: List<(Int, Int)>,
  nape: Vector,
  facing: Vector,
}

// The loops come from the tail to the head. `slide` moves the whole eel along its spine.
pub fn Pose.new(spine: Spine, loops: [Loop], slide: F64) -> Pose {
  var joints = List<Joint>(), over = List<(Int, Int)>(), length = -tail_fin, coiled = 0.0
  for knot in loops {
    start = max(knot.length - half_loop, length)
    while length < start - joint_spacing / 2.0 {
      joints.push(straight_joint(spine, length, coiled, slide))
      length += joint_spacing
    }

    for (from, to) in overpasses {
      over.push((joints.size + from * joints_per_bend, joints.size + to * joints_per_bend))
    }

    length = max(min(knot.length + half_loop, spine.length), start + joint_spacing)
    joints.append(knot_joints(spine, start, length, knot.tightness, coiled, slide))
    coiled += knot.tightness * units(reach_per_knot)
  }

  while length < spine.length - joint_spacing / 2.0 {
    joints.push(straight_joint(spine, length, coiled, slide))
    length += joint_spacing
  }

  joints.push(straight_joint(spine, max(spine.length, length - joint_spacing), coiled, slide))
  for i in 0..joints.size {
    joints[i].across =
      (joints[min(i + 1, joints.size - 1)].at - joints[max(i - 1, 0)].at).unit().across()
  }

  Pose {
    spine,
    strands: between(over, joints.size - 1) + over,
    joints,
    nape: spine.at(spine.length + slide),
    facing: spine.direction(spine.length + slide),
  }
}

pub fn Pose.snout(self) -> Vector { @nape + @facing * head_length }

// `coiled` is the length of body that's hidden in the knots behind this point.
fn straight_joint(spine: Spine, length: F64, coiled: F64, slide: F64) -> Joint {
  Joint {
    at: spine.at(length + slide),
    segment: (spine.true_length(length) + coiled) / units(segment),
    squeeze: 0.0,
  }
}

fn knot_joints(
  spine: Spine,
  start: F64,
  end: F64,
  tightness: F64,
  coiled: F64,
  slide: F64,
) -> List<Joint> {
  count = (overhand.size - 1) * joints_per_bend
  List.filled_by(count, i => {
    share = F64(i) / F64(count)
    point = xy(mix(-half_loop, half_loop, share), 0.0).toward(overhand_at(i), tightness)
    length = mix(start, end, 0.5 + point.x / (2.0 * half_loop)) + slide
    body =
      spine.true_length(mix(start, end, share)) + coiled + share * tightness * units(reach_per_knot)
    Joint {
      at: spine.at(length) + spine.direction(length).across() * point.y,
      segment: body / units(segment),
      squeeze: tightness * ease((share - 0.5).abs(), 0.5, 0.42),
    }
  })
}

// A Catmull-Rom curve through the knot's points.
fn overhand_at(joint: Int) -> Vector {
  (i, t) = (joint / joints_per_bend, F64(joint % joints_per_bend) / F64(joints_per_bend))
  (a, b, c) = (overhand[max(i - 1, 0)], overhand[i], overhand[i + 1])
  d = overhand[min(i + 2, overhand.size - 1)]
  cubic = ((b - c) * 3.0 + d - a) * t + a * 2.0 - b * 5.0 + c * 4.0 - d
  b + (cubic * t + c - a) * (t / 2.0)
}

// The ranges of joints that the given ones leave out.
fn between(ranges: [(Int, Int)], last: Int) -> List<(Int, Int)> {
  var rest = List<(Int, Int)>(), from = 0
  for (start, end) in ranges {
    rest.push((from, start))
    from = end
  }

  rest + [(from, last)]
}
