import ../rules/playing { crevice_named }
import ../rules/reef { LevelIndex, levels }

type Wait = Int where 1 <= it <= 150

test "the eel is drawn in one piece, with all of its segments, however it's knotted" (
  index: LevelIndex,
  waits: [Wait; 8],
) {
  var hunt = Hunt(levels[index].crevice), time = 0.0
  layout = Layout(hunt.crevice, index)
  var stance = Stance(layout)
  for wait in waits {
    _ = hunt.tie()
    for _ in 0..wait {
      _ = hunt.tick()
      time += 0.01
      stance.follow(hunt, layout, time, 0.01)
    }

    expect_one_piece(stance.pose(hunt, layout, time, 0.5, 0.0))
  }
}

fn expect_one_piece(pose: Pose) {
  joints = pose.joints
  for i in 1..joints.size { expect (joints[i].at - joints[i - 1].at).length() < 40.0 }

  // The head is the last three and a half segments.
  expect joints[joints.size - 1].segment.is_near(64.0 - head_length / 24.0, 0.01)
}

fn flick(edit hunt: Hunt, edit stance: Stance) {
  if not hunt.body.can_flick() { return }
  last = hunt.body.knots.size - 1
  from = hunt.body.knots[last].at
  _ = hunt.flick()
  stance.flick(hunt, hunt.body.knots[last].at - from)
}

type ShortWait = Int where 0 <= it <= 25

test "it's in one piece while a knot darts too, even with another tied right behind it" (
  index: LevelIndex,
  moves: [(Bool, ShortWait); 24],
) {
  var hunt = Hunt(levels[index].crevice), time = 0.0
  layout = Layout(hunt.crevice, index)
  var stance = Stance(layout)
  for (is_flick, wait) in moves {
    if is_flick { flick(edit hunt, edit stance) } else { _ = hunt.tie() }
    stance.follow(hunt, layout, time, 0.0)
    for _ in 0..wait {
      _ = hunt.tick()
      time += 0.01
      stance.follow(hunt, layout, time, 0.01)
    }

    expect_one_piece(stance.pose(hunt, layout, time, 0.5, 0.0))
  }
}

// The knots are at 1200 and 200, and a place is 0.24 units.
test "a flicked knot is drawn darting from its old place to its new one, and no other knot is" {
  var hunt = Hunt(crevice_named("Two Ledges"))
  layout = Layout(hunt.crevice, 1)
  var stance = Stance(layout)
  _ = hunt.tie()
  for _ in 0..100 { _ = hunt.tick() }
  _ = hunt.tie()
  flick(edit hunt, edit stance)
  for expected in [48.0, 138.0, 168.0, 168.0] {
    loops = stance.loops(hunt, 0.0)
    expect loops[0].length.is_near(expected, 0.01) and loops[1].length.is_near(288.0, 0.01)
    stance.follow(hunt, layout, 0.0, 0.08)
  }
}
