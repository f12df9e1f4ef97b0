// The rocks that the eel's body runs past, and what each does for a knot.
import ./body { Body, Knot, knot_length, neck }

// A knot braces against a ledge or a head of coral as it rolls by, and jams in a gap.
pub type RockKind = ledge | coral | gap | urchin

// `at` is the place along the body of a rock's middle. A gap has no width, since a knot stops
// there.
pub data Rock { kind: RockKind, at: Int, width: Int = 0 }
  where knot_length <= at <= neck and 0 <= width <= 3 * knot_length

pub fn ledge(at: Int, width: Int) -> Rock { Rock { kind: :ledge, at, width } }
pub fn coral(at: Int, width: Int) -> Rock { Rock { kind: :coral, at, width } }
pub fn urchin(at: Int, width: Int) -> Rock { Rock { kind: :urchin, at, width } }
pub fn gap(at: Int) -> Rock { Rock { kind: :gap, at } }

pub fn Rock.start(self) -> Int { @at - @width / 2 }
pub fn Rock.end(self) -> Int { @at + @width / 2 }

// What a knot has to push against.
pub table Brace | pull: Int {
  loose         | 0
  on_ledge      | 1
  on_coral      | 2
  jammed        | 1
  piled         | 1
  on_urchin     | 0
}

// Where a knot will be, and what it will be braced against.
pub data Landing { at: Int, brace: Brace }

// The ways in which a knot can be placed, in the words of the rules. The claims use these, and the
// code doesn't.
pub spec fn is_against(knot: Knot, kind: RockKind, rocks: [Rock]) -> Bool {
  any rock in rocks {
    rock.kind == kind and 2 * (knot.at - rock.at).abs() <= rock.width
  }
}

pub spec fn is_in_a_pile(knots: [Knot], index: Int) -> Bool {
  any ahead in 0..index {
    knots[ahead].jam_ticks > 0
      and knots[ahead].at - knots[index].at == (index - ahead) * knot_length
  }
}

pub fn brace_of(knots: [Knot], index: Int, rocks: [Rock]) -> Brace {
  require 0 <= index < knots.size
  spec own = knots[index]
  claim (result == :on_urchin) == is_against(own, :urchin, rocks)
  claim if result != :on_urchin {
    result.pull
      == if is_against(own, :coral, rocks) {
        2
      } else if is_against(own, :ledge, rocks) or own.jam_ticks > 0 or is_in_a_pile(knots, index) {
        1
      } else {
        0
      }
  }

  knot = knots[index]
  if touches(knot, :urchin, rocks) { return :on_urchin }
  if touches(knot, :coral, rocks) { return :on_coral }
  if knot.jam_ticks > 0 { return :jammed }
  if touches(knot, :ledge, rocks) { return :on_ledge }
  for ahead in 0..index {
    is_touching = knots[ahead].at - knot.at == (index - ahead) * knot_length
    if is_touching and knots[ahead].jam_ticks > 0 { return :piled }
  }

  :loose
}

fn touches(knot: Knot, kind: RockKind, rocks: [Rock]) -> Bool {
  rocks.any(rock => rock.kind == kind and rock.start() <= knot.at <= rock.end())
}

// How each of the body's knots is braced, from the head to the tail.
pub fn braces(body: Body, rocks: [Rock]) -> List<Brace> {
  claim result.size == body.knots.size
  claim every i, brace in result { brace == brace_of(body.knots, i, rocks) }

  List.filled_by(body.knots.size, i => brace_of(body.knots, i, rocks))
}

pub fn pull(body: Body, rocks: [Rock]) -> Int {
  claim result == range_list(0, body.knots.size).sum(i => brace_of(body.knots, i, rocks).pull)

  // Knots in open water are no help, however many there are.
  claim if result > 0 {
    any knot in body.knots {
      knot.jam_ticks > 0 or is_against(knot, :ledge, rocks) or is_against(knot, :coral, rocks)
    }
  }

  braces(body, rocks).sum(brace => brace.pull)
}

// The places at which knots jam.
pub fn gaps(rocks: [Rock]) -> List<Int> {
  claim every place: Int {
    result.has(place) == (any rock in rocks { rock.kind == :gap and rock.at == place })
  }

  rocks.filter(rock => rock.kind == :gap).map(rock => rock.at)
}
