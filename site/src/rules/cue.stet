// What the picture and the sound are told of, as a round is played.
must only panic explicitly

import ./body { Body, Knot }
import ./hunt { Event, Hunt, Outcome }
import ./rocks { Brace }

// Each place is that of a knot.
pub type Cue =
  | tied
  | refused
  | flicked(from: Int, to: Int)
  | braced(place: Int, brace: Brace)
  | slipped
  | jaws(Event)
  | clam_shut

// `first` is the knot that was nearest to the head, which a new one may have hurried off.
pub fn tie_cues(first: Knot?, hunt: Hunt, outcome: Outcome?) -> List<Cue> {
  var cues: List<Cue> = [:tied]
  if first is some(knot) and not hunt.body.knots.has(knot) { cues.push(:slipped) }
  cues.append(jaw_cues(outcome))
  cues
}

pub fn flick_cues(before: Body, hunt: Hunt, outcome: Outcome?) -> List<Cue> {
  require 0 < hunt.body.knots.size == before.knots.size

  last = before.knots.size - 1
  var cues: List<Cue> = [:flicked(before.knots[last].at, hunt.body.knots[last].at)]
  cues.append(move_cues(before, hunt, outcome))
  cues
}

// What happened to the knots and then to the jaws, in one tick or in a flick.
pub fn move_cues(before: Body, hunt: Hunt, outcome: Outcome?) -> List<Cue> {
  require hunt.body.knots.size <= before.knots.size

  slipped = before.knots.size - hunt.body.knots.size
  var cues: List<Cue> = if slipped > 0 { [:slipped] } else { [] }
  were = rocks.braces(before, hunt.crevice.rocks)
  for i, brace in rocks.braces(hunt.body, hunt.crevice.rocks) {
    if brace != :loose and brace != were[i + slipped] {
      cues.push(:braced(hunt.body.knots[i].at, brace))
    }
  }

  cues.append(jaw_cues(outcome))
  cues
}

fn jaw_cues(outcome: Outcome?) -> List<Cue> {
  Outcome { event, shut_a_clam } = outcome else return []
  if shut_a_clam { [:jaws(event), :clam_shut] } else { [:jaws(event)] }
}
