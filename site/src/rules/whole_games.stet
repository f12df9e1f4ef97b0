// What's proved of whole games, whatever is pressed and flicked. The page runs nothing here.
must only panic explicitly

import ./body { Body, Knot, Pace, reach_with, ticks_in_a_jam, way_to_go }
import ./crevice { Crevice }
import ./hunt { Hunt }

// A game is any list of these, in any order.
pub type Move = press | flick | tick

// Every knot slips off in the end, whatever is pressed or flicked meanwhile.
pub proof fn every_knot_slips_off(body: Body, knot: Knot, moves: [Move], pace: Pace, gaps: [Int]) {
  require body.knots.has(knot) and ticks_in(moves) >= ticks_to_shed(body, knot.number)
  claim every other in after_playing(body, moves, pace, gaps).knots { other.number > knot.number }
}

spec fn ticks_in(moves: [Move]) -> Int { moves.count(move => move == :tick) }

// The most ticks that it could take for a knot, and all of those ahead of it, to slip off.
spec fn ticks_to_shed(body: Body, number: Int) -> Int {
  first = body.knots.first() else return 0
  if first.number > number { return 0 }
  (number - first.number) * reach_with(0) * (ticks_in_a_jam + 1) + way_to_go(first)
}

// Only claims call this. It isn't a spec function, since tying has a count that could overflow.
fn after_playing(take body: Body, moves: [Move], pace: Pace, gaps: [Int]) -> Body {
  claim every knot in old body.knots {
    ticks_to_shed(result, knot.number)
      <= max(ticks_to_shed(old body, knot.number) - ticks_in(moves), 0)
  }

  for done, move in moves {
    invariant body.tied_count >= old body.tied_count
    invariant every knot in old body.knots {
      ticks_to_shed(body, knot.number)
        <= max(ticks_to_shed(old body, knot.number) - ticks_in(moves[..done]), 0)
    }

    play(edit body, move, pace, gaps)
  }

  body
}

// No knot is moved by two flicks, whatever comes between them.
pub proof fn no_knot_is_flicked_twice(moves: [Move], pace: Pace, gaps: [Int]) {
  claim is_rising(knots_moved_by_flicks(moves, pace, gaps))
}

spec fn is_rising(numbers: [Int]) -> Bool {
  every later in 0..numbers.size {
    every earlier in 0..later { numbers[earlier] < numbers[later] }
  }
}

// The number of the knot that each flick changed, if it changed one. Only claims call this.
fn knots_moved_by_flicks(moves: [Move], pace: Pace, gaps: [Int]) -> List<Int> {
  claim is_rising(result)

  var body = Body(), numbers = List<Int>()
  for move in moves {
    invariant every number in numbers { number < body.tied_count }
    invariant if body.knots.last() is some(newest) {
      every number in numbers {
        number < newest.number or (number == newest.number and newest.is_flicked)
      }
    }

    before = copy body.knots
    play(edit body, move, pace, gaps)
    if move == :flick and body.knots.first_where(knot => not before.has(knot)) is some(moved) {
      numbers.push(moved.number)
    }
  }

  numbers
}

fn play(edit body: Body, move: Move, pace: Pace, gaps: [Int]) {
  match move {
    :press => _ = body.tie()
    :flick => body.flick(gaps)
    :tick => body.roll(pace, gaps)
  }
}

// A clam comes loose exactly when two bites in a row each hold it with enough pull, and any other
// morsel when one does, whatever is pressed or flicked.
pub proof fn a_clam_takes_two_bites_in_a_row(crevice: Crevice, moves: [Move]) {
  spec counts = meals_eaten_and_earned(crevice, moves)
  claim counts.0 == counts.1
}

// This counts the meals that are earned from the bites alone, and never asks whether a clam is
// cracked. Only claims call it. It isn't a spec function, since tying has a count that could
// overflow.
fn meals_eaten_and_earned(crevice: Crevice, moves: [Move]) -> (Int, Int) {
  claim result.0 == result.1

  var hunt = Hunt(crevice), earned = 0, is_good = false, was_good = false
  for move in moves {
    invariant identical(hunt.crevice, crevice) and hunt.eaten == earned
    invariant hunt.is_cracked == if hunt.is_holding() { was_good } else { is_good }
    invariant not (is_good and hunt.is_holding())

    if move == :press { _ = hunt.tie() }
    if move == :flick { _ = hunt.flick() }
    if move != :tick { continue }
    if hunt.is_holding() and hunt.pull() >= crevice.morsels[earned].pull {
      if was_good or crevice.morsels[earned].prey != :clam { earned += 1 } else { is_good = true }
    }

    // A new bite begins.
    if hunt.ticks_to_bite == 1 {
      was_good = is_good
      is_good = false
    }

    _ = hunt.tick()
  }

  (hunt.eaten, earned)
}
