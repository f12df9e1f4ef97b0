// The eel's body, and the knots that roll along it.
//
// A place is a distance from the tip of the tail, in hundredths of a segment, measured straight
// through any knots. So tying a knot leaves the others where they are, and draws the head back.
must only panic explicitly

pub const segment = 100
pub const segment_count = 64
pub const segments_per_knot = 8
pub const most_knots = 6

// A knot's eight segments are coiled into the length of four, which costs the eel the other four.
pub const knot_length = 4 * segment
pub const reach_per_knot = segments_per_knot * segment - knot_length
pub const half_knot = knot_length / 2

// The neck begins here. It's clear of the rocks, and knots slide along it at twice their pace.
pub const neck = 35 * segment

// How far a knot rolls in a tick. There are 100 ticks to a second, so it's also segments a second.
pub type Pace = Int where 1 <= it <= 30

// How long a knot takes to squeeze through a narrow gap.
pub const ticks_in_a_jam = 140

pub const flick_length = 5 * segment

// Knots are numbered in the order that they're tied, and `at` is the place of a knot's middle.
pub data Knot { number: Int, at: Int, jam_ticks: Int = 0, is_flicked: Bool = false }
  where 0 <= jam_ticks <= ticks_in_a_jam

// The knot that's nearest to the head comes first.
pub type Body { pub readonly knots: List<Knot> = [], pub readonly tied_count: Int = 0 }
  claim @knots.size <= 6 and @knots.size <= @tied_count
  // Every knot is wholly on the body.
  claim every knot in @knots { half_knot <= knot.at <= reach_with(@knots.size) - half_knot }
  // Knots never pass one another: one that was tied earlier is always a whole knot ahead.
  claim every later in 0..@knots.size {
    every earlier in 0..later {
      @knots[earlier].number < @knots[later].number
        and @knots[earlier].at - @knots[later].at >= (later - earlier) * knot_length
    }
  }
  claim every knot in @knots { knot.number < @tied_count }

pub fn Body.new() -> Body { Body {} }

// The place of the snout, when the body is stretched out with this many knots in it.
pub fn reach_with(knot_count: Int) -> Int {
  require 0 <= knot_count <= most_knots

  segment_count * segment - knot_count * reach_per_knot
}

pub fn Body.reach(self) -> Int {
  // Each knot costs four of the sixty-four segments.
  claim result == (64 - 4 * @knots.size) * segment

  reach_with(@knots.size)
}

pub fn Body.has_room(self) -> Bool {
  // A press is refused only if the body is full, or the new knot would overlap another.
  claim result
    == (@knots.size < 6 and (every knot in @knots { knot.at - half_knot >= knot_length }))

  last = @knots.last() else return true
  @knots.size < most_knots and last.at >= half_knot + knot_length
}

// Starts a knot at the tail, or returns false if there's no room for one.
pub fn Body.tie(edit self) -> Bool {
  claim result == old @has_room()
  claim if result { has_tied(old self, self) } else { identical(self, old self) }

  // A press never disturbs a knot that's still among the rocks.
  claim every knot in old @knots { knot.at > neck or @knots.has(knot) }

  if not @has_room() { return false }
  if @has_knot_at(@reach() - reach_per_knot + 1) { _ = @knots.remove(0) }
  @knots.push(Knot { number: @tied_count, at: half_knot })
  @tied_count += 1
  true
}

// All that a new knot does to a body. The only knot that it can cost is one that the head is drawn
// back through.
pub spec fn has_tied(before: Body, after: Body) -> Bool {
  new_reach = before.reach() - reach_per_knot
  slipped = if before.knots.any(knot => knot.at + half_knot > new_reach) { 1 } else { 0 }
  after.knots == before.knots[slipped..] + [Knot { number: before.tied_count, at: half_knot }]
    and after.tied_count == before.tied_count + 1
}

// Whether the front of the first knot has come as far as `place`.
fn Body.has_knot_at(self, place: Int) -> Bool {
  first = @knots.first() else return false
  first.at + half_knot >= place
}

pub fn Body.can_flick(self) -> Bool {
  // A flick is refused only if there's no knot, or the newest is jammed, on the neck or flicked.
  claim result == (any newest in @knots {
    (every knot in @knots { knot.number <= newest.number })
      and not (newest.jam_ticks > 0 or newest.at >= 35 * segment or newest.is_flicked)
  })

  last = @knots.last() else return false
  last.jam_ticks == 0 and last.at < neck and not last.is_flicked
}

// Sends the newest knot forward, if it can be flicked.
pub fn Body.flick(edit self, gaps: [Int]) {
  claim if old @can_flick() { has_flicked(old self, self, gaps) } else { identical(self, old self) }

  if not @can_flick() { return }
  last = @knots.size - 1
  var stop = @knots[last].at + flick_length
  if last > 0 { stop = min(stop, @knots[last - 1].at - knot_length) }
  @knots[last].move_to(stop, gaps)
  @knots[last].is_flicked = true
}

// All that a flick does to a body. It ties no knot and costs none. The newest moves 5 segments, and
// stops short only at the knot ahead or in the first gap that it comes to, where it jams as usual.
pub spec fn has_flicked(before: Body, after: Body, gaps: [Int]) -> Bool {
  last = before.knots.size - 1
  if last < 0 or after.knots.size != before.knots.size { return false }
  (was, now) = (before.knots[last], after.knots[last])
  full_way = if last == 0 {
    was.at + 5 * segment
  } else {
    min(was.at + 5 * segment, before.knots[last - 1].at - knot_length)
  }

  after.tied_count == before.tied_count
    and (every i in 0..last { after.knots[i] == before.knots[i] })
    and now.number == was.number
    and now.is_flicked
    and was.at <= now.at <= full_way
    and not (any gap in gaps { was.at < gap < now.at })
    and if now.at > was.at and gaps.has(now.at) {
      now.jam_ticks == 140
    } else {
      now.jam_ticks == 0 and now.at == full_way
    }
}

// Moves the knots on by one tick. One that has reached the snout slips off.
pub fn Body.roll(edit self, pace: Pace, gaps: [Int]) {
  claim has_rolled(old self, self, pace, gaps)

  // The body never locks up: whatever the gaps, the first knot slips off or comes nearer to it.
  claim if not old @knots.is_empty() and @knots.size == old @knots.size {
    way_to_go(@knots[0]) < way_to_go(old @knots[0])
  }

  if @has_knot_at(@reach()) { _ = @knots.remove(0) }
  var limit = reach_with(@knots.size) - half_knot
  spec before = @knots
  for index, edit knot in @knots {
    invariant limit == end_of_the_way(@knots, index)
    invariant every i in 0..index {
      is_a_step(before[i], @knots[i], pace, end_of_the_way(@knots, i), gaps)
    }

    knot.roll(pace, limit, gaps)
    limit = knot.at - knot_length
  }
}

fn Knot.roll(edit self, pace: Pace, limit: Int, gaps: [Int]) {
  require @at <= limit <= reach_with(0)
  claim is_a_step(old self, self, pace, limit, gaps)

  if @jam_ticks > 0 {
    @jam_ticks -= 1
    return
  }

  @move_to(min(@at + if @at < neck { pace } else { 2 * pace }, limit), gaps)
}

// A gap on the way stops the knot short, and jams it.
fn Knot.move_to(edit self, place: Int, gaps: [Int]) {
  var stop = place
  for gap in gaps {
    if @at < gap <= stop {
      stop = gap
      @jam_ticks = ticks_in_a_jam
    }
  }

  @at = stop
}

// All that a tick does to a body. A knot leaves only at the snout, and the rest each take a step.
pub spec fn has_rolled(before: Body, after: Body, pace: Pace, gaps: [Int]) -> Bool {
  slipped = if before.knots.any(knot => knot.at + half_knot == before.reach()) { 1 } else { 0 }
  after.tied_count == before.tied_count
    and after.knots.size == before.knots.size - slipped
    and (every i, knot in after.knots {
      is_a_step(before.knots[i + slipped], knot, pace, end_of_the_way(after.knots, i), gaps)
    })
}

// The place at which a knot would touch the one ahead of it, or for the first, the snout.
spec fn end_of_the_way(knots: [Knot], index: Int) -> Int {
  if index == 0 { reach_with(knots.size) - half_knot } else { knots[index - 1].at - knot_length }
}

// A jammed knot stays put. A free one rolls at its pace, or at twice that along the neck, and stops
// short only at the end of its way or in the first gap that it comes to, where it jams for 1.4
// seconds.
spec fn is_a_step(before: Knot, after: Knot, pace: Pace, end: Int, gaps: [Int]) -> Bool {
  full_step = before.at + if before.at >= 35 * segment { 2 * pace } else { pace }
  has_jammed = after.at > before.at and gaps.has(after.at)
  after.number == before.number
    and after.is_flicked == before.is_flicked
    and before.at <= after.at <= min(full_step, end)
    and not (any gap in gaps { before.at < gap < after.at })
    and if before.jam_ticks > 0 {
      after.at == before.at and after.jam_ticks == before.jam_ticks - 1
    } else if has_jammed {
      after.jam_ticks == 140
    } else {
      after.jam_ticks == 0 and after.at == min(full_step, end)
    }
}

// The most ticks that a knot could need to reach the snout, if it jammed at every place on the way.
pub spec fn way_to_go(knot: Knot) -> Int {
  (reach_with(0) - knot.at) * (ticks_in_a_jam + 1) + knot.jam_ticks
}

// How much of the body lies behind a knot, counting what's coiled in the knots that follow it.
pub fn Body.length_behind(self, index: Int) -> Int {
  require 0 <= index < @knots.size

  @knots[index].at - half_knot + (@knots.size - 1 - index) * reach_per_knot
}

// For each segment from the tail to the head, the number of the knot that it's in, if any.
pub fn Body.segments(self) -> List<Int?> {
  claim result.size == 64
  claim every knot in @knots { result.count(it => it == knot.number) == 8 }
  claim result.count(it => it is none) == 64 - 8 * @knots.size

  // A knot's eight segments lie together, where it has rolled to.
  claim every i, knot in @knots {
    every at, number in result {
      (number == knot.number) == (0 <= at - first_segment(self, i) < 8)
    }
  }

  // The gauge never shows a knot ahead of one that was tied before it.
  claim every near_head, first in result {
    every near_tail in 0..near_head {
      if first is some(earlier) and result[near_tail] is some(later) { earlier <= later }
    }
  }

  var segments = List<Int?>()
  for index, knot in reverse @knots {
    invariant segments.size
      == if index == @knots.size { 0 } else { @length_behind(index) / segment + segments_per_knot }

    // Each knot that's been passed has its eight segments, and the rest have none yet.
    invariant every i, other in @knots {
      segments.count(it => it == other.number) == if i >= index { segments_per_knot } else { 0 }
    }

    invariant segments.count(it => it is none)
      == segments.size - (@knots.size - index) * segments_per_knot

    // Those eight lie together, which also puts the knots in order.
    invariant every i, other in @knots {
      every at, number in segments {
        (number == other.number) == (i >= index and 0 <= at - first_segment(self, i) < 8)
      }
    }

    segments.grow_by(@length_behind(index) / segment - segments.size, none)
    segments.grow_by(segments_per_knot, knot.number)
  }

  segments.grow_by(segment_count - segments.size, none)
  segments
}

// Behind a knot lie the whole segments between it and the tail, and four more that are coiled in
// each later knot.
spec fn first_segment(body: Body, index: Int) -> Int {
  (body.knots[index].at - half_knot) / segment + 4 * (body.knots.size - 1 - index)
}
