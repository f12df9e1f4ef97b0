// Draws the eel: a golden moray, with a dark blotch on each of its segments.
import browser
import ./shapes { Color, Pen, blob, curve, disc, hsl, oval, placed, polygon, shadow, white }
import ./pose { Joint, Pose }
import ./vector { Vector, ease, mix, xy }

const head_scale = 1.18

const skin = hsl(46.0, 92.0, 57.0)
const back = hsl(35.0, 84.0, 48.0)
const belly = hsl(52.0, 100.0, 78.0)
const fin = hsl(27.0, 90.0, 55.0)
const blotch = hsl(16.0, 58.0, 21.0)
const outline = hsl(14.0, 60.0, 14.0)
const mouth = hsl(345.0, 55.0, 30.0)

// `gape` runs from 0 for shut jaws to 1 for wide open ones, and `squint` narrows the eye.
pub fn draw_eel(pen: Pen, pose: Pose, gape: F64, squint: F64) {
  for (from, to) in pose.strands { draw_strand(pen, pose.joints, from, to) }
  placed(pen, pose.nape, pose.facing.angle(), head_scale, () => draw_head(pen, gape, squint))
}

fn radius(joint: Joint) -> F64 {
  girth = mix(0.5, 11.0, ease(joint.segment, -2.5, 6.0)) + 7.9 * ease(joint.segment, 4.0, 61.0)
  mix(girth, min(girth, 11.0), joint.squeeze)
}

fn fin_height(joint: Joint) -> F64 {
  9.0 * ease(joint.segment, -1.6, -0.4) * ease(joint.segment, 61.0, 56.0) * (1.0 - joint.squeeze)
}

fn draw_strand(pen: Pen, joints: [Joint], from: Int, to: Int) {
  strand = joints[from..to + 1]
  ribbon(pen, strand, fin.faded(0.85), joint => {
    (
      -radius(joint) - fin_height(joint),
      radius(joint) + fin_height(joint) * ease(joint.segment, 24.0, 6.0),
    )
  })

  ribbon(pen, strand, shadow.faded(0.25), joint => edges(joint, 5.0 * joint.squeeze))
  ribbon(pen, strand, outline, joint => edges(joint, 1.6))

  // The skin runs on for a joint at each end, to hide the seam between this strand and the next.
  longer = joints[max(from - 1, 0)..min(to + 2, joints.size)]
  ribbon(pen, longer, skin, joint => edges(joint, 0.0))
  ribbon(pen, longer, back, joint => (-radius(joint), -0.5 * radius(joint)))
  ribbon(pen, longer, belly, joint => (0.42 * radius(joint), radius(joint)))
  for i in max(from - 3, 0)..min(to + 3, joints.size - 1) {
    draw_blotches(pen, joints[i], joints[i + 1])
  }
}

fn edges(joint: Joint, extra: F64) -> (F64, F64) { (-radius(joint) - extra, radius(joint) + extra) }

// Fills a strip along the joints. `span` gives its two edges, as distances across the body.
fn ribbon(pen: Pen, joints: [Joint], color: Color, span: fn(Joint) -> (F64, F64)) {
  var corners = joints.map(joint => joint.at + joint.across * span(joint).0)
  for joint in reverse joints { corners.push(joint.at + joint.across * span(joint).1) }
  polygon(pen, corners, color)
}

// Each segment has a large blotch and a small one. This draws those that lie between two joints.
fn draw_blotches(pen: Pen, joint: Joint, next: Joint) {
  // Where the neck is drawn short, its blotches shrink so that they don't run together.
  spacing = (next.at - joint.at).length() / max(next.segment - joint.segment, 0.01)
  var mark = (joint.segment * 2.0).ceil()
  while 0.0 <= mark < next.segment * 2.0 {
    at = joint.at.toward(next.at, (mark / 2.0 - joint.segment) / (next.segment - joint.segment))
    (size, wobble) = (radius(joint), (mark * 12.9898).sin())
    if mark.floor_mod(2.0) == 1.0 {
      center = at + joint.across * (size * (-0.36 + 0.16 * wobble))
      oval(
        pen,
        center,
        size * 0.44,
        min(size * 0.32, spacing * 0.3),
        blotch,
        angle: joint.across.angle() + wobble * min(spacing / 40.0, 1.0),
      )
    } else {
      disc(
        pen,
        at + joint.across * (size * (0.32 + 0.2 * wobble)),
        min(size * 0.17, spacing * 0.2),
        blotch.faded(0.8),
      )
    }

    mark += 1.0
  }
}

// The head faces right, with its nape at the origin.
fn draw_head(pen: Pen, gape: F64, squint: F64) {
  hinge = xy(24.0, 5.0)
  (lift, drop) = (-0.34 * gape, 0.5 * gape)
  polygon(
    pen,
    [
      hinge - xy(6.0, 0.0),
      hinge + xy(30.0, 30.0 * lift),
      hinge + xy(18.0, 2.0),
      hinge + xy(28.0, 32.0 * drop),
    ],
    mouth,
  )
  placed(pen, hinge, drop, 1.0, () => draw_lower_jaw(pen))
  placed(pen, hinge, lift, 1.0, () => draw_upper_jaw(pen))
  draw_cheek(pen)
  placed(pen, hinge, lift, 1.0, () => draw_eye(pen, squint))
}

fn draw_lower_jaw(pen: Pen) {
  for x in [16.0, 24.0, 32.0, 40.0] {
    polygon(pen, [xy(x - 2.5, 1.0), xy(x - 2.0, -6.5), xy(x + 2.5, 1.0)], white)
  }

  outlined(
    pen,
    [
      xy(-16.0, -3.0), xy(20.0, 0.0), xy(46.0, -1.0), xy(52.0, 0.0), xy(46.0, 8.0), xy(14.0, 14.0),
      xy(-16.0, 14.0),
    ],
    belly,
  )
}

fn draw_upper_jaw(pen: Pen) {
  for x in [20.0, 28.0, 36.0, 44.0] {
    polygon(pen, [xy(x - 2.5, -1.0), xy(x - 2.0, 7.0), xy(x + 2.5, -1.0)], white)
  }

  curve(pen, [xy(46.0, -9.0), xy(50.0, -14.0), xy(54.0, -15.0)], 3.5, fin)
  outlined(
    pen,
    [
      xy(-20.0, 2.0), xy(-22.0, -22.0), xy(2.0, -30.0), xy(24.0, -19.0), xy(48.0, -12.0),
      xy(56.0, -3.0), xy(50.0, 1.0), xy(20.0, 0.0),
    ],
    skin,
  )
  for (x, y, size) in [(7.0, -20.0, 2.6), (36.0, -9.0, 1.5), (42.0, -6.0, 1.1), (11.0, -7.0, 1.7)] {
    disc(pen, xy(x, y), size, blotch)
  }
}

// The cheek covers the hinge of the jaws, and joins the head to the neck.
fn draw_cheek(pen: Pen) {
  curve(pen, [xy(-6.0, -16.0), xy(4.0, -17.0), xy(18.0, -22.5)], 3.2, outline)
  curve(pen, [xy(-6.0, 16.0), xy(6.0, 16.5), xy(20.0, 18.5)], 3.2, outline)
  polygon(
    pen,
    [
      xy(-6.0, -16.0), xy(4.0, -17.3), xy(19.0, -22.5), xy(25.0, 3.0), xy(20.0, 18.0),
      xy(-6.0, 16.0),
    ],
    skin,
  )
  polygon(pen, [xy(-6.0, 6.7), xy(24.0, 6.0), xy(21.0, 18.0), xy(-6.0, 16.0)], belly)
  polygon(
    pen,
    [xy(-6.0, -16.0), xy(4.0, -17.3), xy(19.0, -22.5), xy(8.0, -12.0), xy(-6.0, -8.0)],
    back,
  )
  oval(pen, xy(1.0, 1.0), 3.4, 5.0, outline)
  oval(pen, xy(13.0, -9.0), 4.6, 3.4, blotch, angle: 0.6)
  disc(pen, xy(14.0, 2.0), 2.0, blotch)
}

fn draw_eye(pen: Pen, squint: F64) {
  at = xy(23.0, -11.5)
  height = mix(1.0, 0.35, squint)
  oval(pen, at, 6.6, 6.6 * height, outline)
  oval(pen, at, 5.2, 5.2 * height, hsl(185.0, 70.0, 88.0))
  oval(pen, at + xy(1.0, 0.0), 3.2, 3.2 * height, shadow)
  disc(pen, at + xy(0.0, -1.4 * height), 1.2 * height, white)
}

fn outlined(pen: Pen, corners: [Vector], color: Color) {
  blob(pen, corners, color)
  shapes.stroke(pen, 1.6, outline)
}
