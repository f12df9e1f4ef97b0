// What the next bite will find. Knots take no notice of the jaws, so this is exact.
import ./body { Body, reach_per_knot }
import ./hunt { Hunt }
import ./rocks { Brace }

// Where a knot will be as the jaws close, and what it will be braced against.
pub data Landing { at: Int, brace: Brace }

pub data Forecast {
  landings: List<Landing>,
  pull: Int,
  // How many more knots the jaws could bear and still reach the morsel, if there's one left.
  spare_knots: Int?,
  is_pricked: Bool,
}

pub fn Forecast.can_reach(self) -> Bool { (@spare_knots else 0) >= 0 }

// The next bite, if no more knots are tied.
pub fn forecast(hunt: Hunt) -> Forecast {
  body = at_the_bite(hunt.body, hunt)
  braces = rocks.braces(body, hunt.crevice.rocks)
  Forecast {
    landings: List.filled_by(braces.size, i => Landing { at: body.knots[i].at, brace: braces[i] }),
    pull: rocks.pull(body, hunt.crevice.rocks),
    spare_knots: hunt.morsel()
      .map(morsel => (body.reach() - morsel.distance).floor_div(reach_per_knot)),
    is_pricked: braces.has(:pricked),
  }
}

// Where a knot that's tied now would land. As the bite comes nearer, this runs from the head down
// to the tail. It's none if the knot would have slipped off by then.
pub fn glimmer(hunt: Hunt) -> Landing? {
  if hunt.is_over() { return none }
  if hunt.body.has_room() { return landing_of_a_new_knot(hunt.body, hunt) }

  // While the tail is busy, the glimmer runs on for the eye to follow, and promises nothing.
  landing_of_a_new_knot(Body(), hunt).map(landing => Landing { at: landing.at, brace: :loose })
}

fn landing_of_a_new_knot(take body: Body, hunt: Hunt) -> Landing? {
  _ = body.tie()
  knots = at_the_bite(body, hunt).knots
  last = try knots.last()
  Landing { at: last.at, brace: rocks.brace_of(knots, knots.size - 1, hunt.crevice.rocks) }
}

fn at_the_bite(take body: Body, hunt: Hunt) -> Body {
  gaps = rocks.gaps(hunt.crevice.rocks)
  for _ in 0..hunt.ticks_to_bite { body.roll(hunt.crevice.pace, gaps) }
  body
}
