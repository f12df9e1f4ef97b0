// Helpers for the rules' tests: crevices to play in, and presses and flicks at given ticks.
import ./crevice { Crevice, morsel }
import ./cue { Cue }
import ./hunt { Event, Hunt, Outcome }
import ./reef { Level, levels }
import ./rocks { Rock }
import ./round { Round }
import ./whole_games { Move }

pub fn level_named(name: Str) -> Level {
  levels.first_where(level => level.name == name) else panic("no crevice has that name")
}

pub fn crevice_named(name: Str) -> Crevice { level_named(name).crevice }

// It has one crab. The first bite comes at tick 400, and the jaws hold on for 30. A knot that's
// tied at tick t is then at 200 + 10 × (400 − t).
pub fn crevice_among(rocks: [Rock], pull: Int, most_knots: Int = 3) -> Crevice {
  Crevice { pace: 10, lull: 340, grip: 30, rocks, morsels: [morsel(:crab, pull, most_knots)] }
}

// Each move, with the time that the clock shows once it's made. The clock stops at `until`, and a
// press or a flick at that very tick is still made. A press comes before a flick at the same tick.
fn script(presses: [Int], flicks: [Int], until: Int) -> List<(Int, Move)> {
  var moves = List<(Int, Move)>()
  for now in 0..=until {
    if now > 0 { moves.push((now, :tick)) }
    if presses.has(now) { moves.push((now, :press)) }
    if flicks.has(now) { moves.push((now, :flick)) }
  }

  moves
}

pub data PlayedHunt { hunt: Hunt, outcomes: List<(Int, Outcome)> = [] }

pub fn PlayedHunt.events(self) -> List<(Int, Event)> {
  @outcomes.map(((now, outcome)) => (now, outcome.event))
}

pub fn play_hunt(crevice: Crevice, presses: [Int], until: Int, flicks: [Int] = []) -> PlayedHunt {
  var played = PlayedHunt { hunt: Hunt(crevice) }
  for (now, move) in script(presses, flicks, until) {
    outcome = match move {
      :press => played.hunt.tie()
      :flick => played.hunt.flick()
      :tick => played.hunt.tick()
    }

    if outcome is some(news) { played.outcomes.push((now, news)) }
  }

  played
}

pub data PlayedRound { round: Round, cues: List<(Int, Cue)> = [] }

pub fn play_round(round: Round, presses: [Int], until: Int, flicks: [Int] = []) -> PlayedRound {
  var played = PlayedRound { round }
  for (now, move) in script(presses, flicks, until) {
    cues = match move {
      :press => played.round.press()
      :flick => played.round.flick()
      :tick => played.round.advance(0.01)
    }

    for cue in cues { played.cues.push((now, cue)) }
  }

  played
}
