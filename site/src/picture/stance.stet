// How the eel is holding itself. The rules move in jumps, and this follows them smoothly.
import ../rules/body { Body, neck, reach_per_knot, reach_with }
import ../rules/hunt { Hunt }
import ../rules/rocks
import ./layout { Layout, units }
import ./pose { Loop, Pose, half_loop }
import ./spine { Spine, head_length }
import ./vector { Vector, ease, heading, mix }

// A new knot takes this long to draw tight.
const tightening_seconds = 0.2

// A flicked knot is drawn darting to its new place for this long.
const dart_seconds = 0.16

// The eel draws its head back for this many ticks before a bite, and then strikes in the last few.
const wind_up_ticks = 75.0
const strike_ticks = 13.0

// The knot with this number was flicked `length` along the body, `age` seconds ago.
pub data Dart { number: Int, length: F64, age: F64 = 0.0 }

pub data Stance {
  // The spot that the eel has its eye on, and how far it has lunged there, from 0 to 1.
  aim: Vector,
  lunge: F64 = 0.0,
  gape: F64 = 0.0,
  squint: F64 = 0.0,
  tied_count: Int = 0,
  seconds_since_tie: F64 = 1.0,
  dart: Dart? = none,
}

pub fn Stance.new(layout: Layout) -> Stance { Stance { aim: layout.morsels[0] } }

pub fn Stance.follow(edit self, hunt: Hunt, layout: Layout, time: F64, seconds: F64) {
  @seconds_since_tie = if hunt.body.tied_count == @tied_count {
    @seconds_since_tie + seconds
  } else {
    0.0
  }

  @tied_count = hunt.body.tied_count
  if edit @dart is some(dart) { dart.age += seconds }

  target = layout.morsels[min(hunt.eaten, layout.morsels.size - 1)]
  @aim = @aim.toward(target, min(seconds * 3.0, 1.0))

  wait = if hunt.is_over() { 1000.0 } else { F64(hunt.ticks_to_bite) }
  strike = if hunt.is_holding() { 1.0 } else { ease(wait, strike_ticks, 0.0) }
  @lunge = max(strike, @lunge * (-seconds * 5.0).exp())

  // A moray breathes through its open mouth.
  breath = 0.24 + 0.12 * (time * 2.4).sin()
  wanted = if hunt.is_holding() { 0.2 } else { mix(breath, 1.0, ease(wait, wind_up_ticks, 25.0)) }
  @gape = mix(@gape, wanted, min(seconds * 30.0, 1.0))
  @squint = mix(@squint, if hunt.is_holding() { 1.0 } else { 0.0 }, min(seconds * 16.0, 1.0))
}

// The newest knot has just been flicked by this many places.
pub fn Stance.flick(edit self, hunt: Hunt, places: Int) {
  @dart = Dart { number: hunt.body.tied_count - 1, length: units(places) }
}

// How far a knot is drawn behind its place. It sets off at full speed, and slows as it lands.
fn Stance.lag(self, number: Int) -> F64 {
  dart = @dart else return 0.0
  left = max(1.0 - dart.age / dart_seconds, 0.0)
  if dart.number == number { dart.length * left * left } else { 0.0 }
}

// The eel leaves by the cleft that its last morsel was in.
pub fn Stance.dive(edit self, seconds: F64) { @lunge = min(@lunge + 10.0 * seconds, 1.0) }

// `share` is how much of the next tick has already passed.
pub fn Stance.pose(self, hunt: Hunt, layout: Layout, time: F64, share: F64, slide: F64) -> Pose {
  loops = @loops(hunt, share)
  reach = units(reach_with(0)) - loops.map(knot => knot.tightness).sum() * units(reach_per_knot)
  spine = Spine(layout, hunt.crevice.rocks, @snout(hunt, layout, reach, time), reach, time)
  Pose(spine, loops.map(knot => Loop { ..knot, length: spine.drawn_length(knot.length) }), slide)
}

fn Stance.snout(self, hunt: Hunt, layout: Layout, reach: F64, time: F64) -> Vector {
  line = @aim - layout.neck()
  farthest = min(line.length(), reach - units(neck))
  wind_up = if hunt.is_over() {
    0.0
  } else {
    ease(F64(hunt.ticks_to_bite), wind_up_ticks, strike_ticks)
  }

  drift = (1.0 - wind_up) * 0.15 * (time * 1.15).sin()
  at_rest = heading(line.angle() * 0.6 + drift)
    * max(farthest * 0.85 - 38.0 - 26.0 * wind_up, head_length + 30.0)
  thrash = if hunt.is_holding() {
    line.unit().across() * (3.0 * (time * 42.0).sin())
  } else {
    Vector {}
  }

  layout.neck() + at_rest.toward(line.unit() * farthest, @lunge) + thrash
}

// The knots from the tail to the head. One draws tight as it's tied, and loosens as it slips off.
fn Stance.loops(self, hunt: Hunt, share: F64) -> List<Loop> {
  var next = copy hunt.body, loops = List<Loop>()
  next.roll(hunt.pace(), rocks.gaps(hunt.crevice.rocks))
  growth = ease(@seconds_since_tie, 0.0, tightening_seconds)
  snout = units(hunt.body.reach()) + (1.0 - growth) * units(reach_per_knot)
  for knot in reverse hunt.body.knots {
    moved = next.knots.first_where(other => other.number == knot.number) else continue
    length = mix(units(knot.at), units(moved.at), share) - @lag(knot.number)
    room = ease(snout - length, half_loop, half_loop + 130.0)
    is_newest = knot.number + 1 == hunt.body.tied_count
    loops.push(Loop { length, tightness: if is_newest { min(growth, room) } else { room } })
  }

  loops
}
