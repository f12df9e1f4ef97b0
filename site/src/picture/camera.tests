import ../rules/hunt { Hunt }
import ../rules/open_reef { Run }
import ../rules/playing { crevice_named }
import ../rules/reef { Level, LevelIndex, levels }
import ./outcrops { face_of, jaw_of, side_of }
import ./stance { Stance }

type Depth = Int where 0 <= it <= 40
type Place = crevice(LevelIndex) | open_reef(seed: u32, depth: Depth)

fn level_at(place: Place) -> (Level, Layout) {
  (level, seed) = match place {
    :crevice(index) => (levels[index], Int(index))
    :open_reef(seed, depth) => (Run { seed, depth }.level(), Int(seed) + depth)
  }

  (level, Layout(level.crevice, seed))
}

// The hardest jolt moves the picture this far. This and the sizes below are written out, so that
// they check the ones in layout.stet.
const jolt = 11.0

fn Area.holds(self, at: Vector, radius: F64) -> Bool {
  @least.x <= at.x - radius
    and at.x + radius <= @most.x
    and @least.y <= at.y - radius
    and at.y + radius <= @most.y
}

fn Camera.shows_inside(self, room: Area, at: Vector, radius: F64) -> Bool {
  turned = if @is_upright() { xy(at.y, -at.x) } else { at }
  room.holds(@middle + turned * @scale, (radius + jolt) * @scale)
}

type Side = Int where 320 <= it <= 2600
type Panel = Int where 0 <= it <= 140
type Wait = Int where 1 <= it <= 200

test "in any window, the eel, its rocks and each morsel with its ring and dots are in the room" (
  place: Place,
  size: (Side, Side),
  panels: [Panel; 4],
  waits: [Wait; 8],
) {
  (level, layout) = level_at(place)
  window = xy(F64(size.0), F64(size.1))
  room = Area {
    least: xy(F64(panels[0]), F64(panels[1])),
    most: window - xy(F64(panels[2]), F64(panels[3])),
  }

  camera = Camera(window.x, window.y, 1.0, room, layout)
  for i, at in layout.morsels {
    // A ring is 123 units across, and a lobster's tail reaches a little beyond it.
    expect camera.shows_inside(room, at + xy(12.0, 0.0), 61.5)
    expect camera.shows_inside(room, at + xy(76.0, 0.0), 10.0)
    last_dot = 10.0 * F64(level.crevice.morsels[i].pull - 1) + 1.0
    expect [-last_dot, last_dot].all(x => camera.shows_inside(room, at + xy(12.0 + x, -62.0), 13.0))
  }

  // A rock is some 66 units deep behind the face that a knot touches.
  for i, rock in level.crevice.rocks {
    face = if rock.kind == :gap {
      jaw_of(rock, -1.0, layout) + jaw_of(rock, 1.0, layout)
    } else {
      face_of(rock, side_of(rock, i), layout)
    }

    expect face.all(at => camera.shows_inside(room, at, 64.0))
  }

  var hunt = Hunt(level.crevice), stance = Stance(layout), time = 0.0
  for wait in waits {
    for _ in 0..wait {
      _ = hunt.tick()
      time += 0.01
      stance.follow(hunt, layout, time, 0.01)
    }

    // The body tapers to nothing at the tip of its tail.
    pose = stance.pose(hunt, layout, time, 0.5, 0.0)
    expect pose.joints.all(
      it => camera.shows_inside(room, it.at, if it.segment < 0.0 { 2.0 } else { 28.0 })
    )
    if not hunt.is_over() { expect camera.shows_inside(room, pose.snout(), 30.0) }
    _ = hunt.tie()
  }
}

// Two Ledges is 1488 units wide, and what has to be seen runs from 230 above its middle to 220
// below.
test "the picture fills the window if there's room, then moves, and only then shrinks" {
  layout = Layout(crevice_named("Two Ledges"), 1)
  (bottom, scale, middle) = each((400.0, 0.5, 250.0), (340.0, 0.5, 230.0), (230.0, 0.4, 142.0))
  room = Area { least: xy(0.0, 50.0), most: xy(744.0, bottom) }
  camera = Camera(744.0, 500.0, 1.0, room, layout)
  expect camera.scale.is_near(scale, 0.002) and (camera.middle - xy(372.0, middle)).length() < 1.0
}
