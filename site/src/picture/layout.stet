// Where a crevice's parts are in the picture, whose middle is at the origin.
import ../rules/body { neck }
import ../rules/crevice { Crevice }
import ./vector { Area, Vector, ease, xy }

pub const picture_height = 720.0

// The length in the picture of one of the rules' places, so a segment is 24 units long.
pub const units_per_place = 0.24

// How far above or below the neck the morsels lie, from the deepest to the nearest. The nearer ones
// jut out of the wall, so they're kept out of the eel's way.
const morsel_heights = [0.0, -142.0, 146.0]

// A morsel's middle is this far behind the spot that the jaws go for.
pub const morsel_inset = xy(12.0, 0.0)

// The ring that counts to a bite is centered on a morsel's middle, and the dots are above it. Each
// thickness is the most that's drawn.
pub const count_radius = 58.0
pub const count_thickness = 7.0
pub const dots_rise = 62.0
pub const dots_thickness = 26.0

// A meal shakes the whole picture this far, and nothing shakes it further.
pub const meal_jolt = 11.0

// How far from the jaws' spot a morsel, its ring and its dots can be seen. Each has a little to
// spare, and a lobster's tail needs more, since it reaches beyond the ring.
const above_a_morsel = dots_rise + dots_thickness / 2.0 + meal_jolt + 2.0
const below_a_morsel = count_radius + count_thickness / 2.0 + meal_jolt + 1.5
const beyond_a_morsel = morsel_inset.x + count_radius + meal_jolt + 17.0

// The eel and the rocks that it braces on keep this near the middle line, even in a meal's jolt.
const eel_margin = xy(48.0, 180.0)

pub data Layout { seed: Int, tail_x: F64, morsels: List<Vector> }

pub fn units(places: Int) -> F64 { F64(places) * units_per_place }

pub fn Layout.new(crevice: Crevice, seed: Int) -> Layout {
  longest = crevice.morsels.map(morsel => morsel.distance).max() else neck
  var layout = Layout { seed, tail_x: -units(longest) / 2.0 - 20.0, morsels: [] }
  for i, morsel in crevice.morsels {
    rank = crevice.morsels[..i].count(other => other.distance == morsel.distance)
      + crevice.morsels.count(other => other.distance > morsel.distance)
    (distance, y) = (units(morsel.distance - neck), morsel_heights[rank % morsel_heights.size])
    x = max(distance * distance - y * y, 0.0).sqrt()
    layout.morsels.push(layout.neck() + xy(x, y))
  }

  layout
}

// The picture runs from behind the tail to beyond the deepest morsel.
pub fn Layout.width(self) -> F64 { 200.0 - 2.0 * @tail_x }

// The part of the picture that the player has to see: the eel, its rocks and the morsels.
pub fn Layout.subject(self) -> Area {
  var least = xy(@tail_x, 0.0) - eel_margin, most = xy(@tail_x, 0.0) + eel_margin
  for morsel in @morsels {
    least.y = min(least.y, morsel.y - above_a_morsel)
    most.x = max(most.x, morsel.x + beyond_a_morsel)
    most.y = max(most.y, morsel.y + below_a_morsel)
  }

  Area { least, most }
}

// The line that the body would lie along in still water, at some length from the tip of the tail.
pub fn Layout.route(self, length: F64) -> Vector {
  bend = (length / 165.0 + F64(@seed % 100) * 2.4).sin()
  xy(@tail_x + length, 52.0 * bend * ease(length, units(neck) + 40.0, units(neck) - 330.0))
}

pub fn Layout.place(self, place: Int) -> Vector { @route(units(place)) }
pub fn Layout.neck(self) -> Vector { @place(neck) }

pub fn Layout.direction(self, place: Int) -> Vector {
  (@place(place + 50) - @place(place - 50)).unit()
}
