import ../rules/reef { LevelIndex, levels }

type Wait = Int where 1 <= it <= 150

test "the eel is drawn in one piece, with all of its segments, however it's knotted" (
  index: LevelIndex,
  waits: [Wait; 8],
) {
  var hunt = Hunt(levels[index].crevice), time = 0.0
  layout = Layout(hunt.crevice, index)
  var stance = Stance(layout)
  for wait in waits {
    _ = hunt.tie()
    for _ in 0..wait {
      _ = hunt.tick()
      time += 0.01
      stance.follow(hunt, layout, time, 0.01)
    }

    joints = stance.pose(hunt, layout, time, 0.5, 0.0).joints
    for i in 1..joints.size { expect (joints[i].at - joints[i - 1].at).length() < 40.0 }

    // The head is the last three and a half segments.
    expect joints[joints.size - 1].segment.is_near(64.0 - head_length / 24.0, 0.01)
  }
}
