// Where a crevice's parts are in the picture, whose middle is at the origin.
import ../rules/body { neck }
import ../rules/crevice { Crevice }
import ./vector { Area, Vector, ease, xy }

pub const picture_height = 720.0

// The length in the picture of one of the rules' places, so a segment is 24 units long.
pub const units_per_place = 0.24

// How far above or below the neck the morsels lie, from the deepest to the nearest. The nearer ones
// jut out of the wall, so they're kept out of the eel's way.
const morsel_heights = [0.0, -142.0, 146.0]

// The eel and the rocks that it braces on keep this near the middle line. A morsel's ring and dots
// keep this near to it. Both allow for the jolt of a meal.
const eel_margin = xy(48.0, 180.0)
const morsel_margin = Area { least: xy(-64.0, -88.0), most: xy(98.0, 74.0) }

pub data Layout { seed: Int, tail_x: F64, morsels: List<Vector> }

pub fn units(places: Int) -> F64 { F64(places) * units_per_place }

pub fn Layout.new(crevice: Crevice, seed: Int) -> Layout {
  longest = crevice.morsels.map(morsel => morsel.distance).max() else neck
  var layout = Layout { seed, tail_x: -units(longest) / 2.0 - 20.0, morsels: [] }
  for i, morsel in crevice.morsels {
    rank = crevice.morsels[..i].count(other => other.distance == morsel.distance)
      + crevice.morsels.count(other => other.distance > morsel.distance)
    (distance, y) = (units(morsel.distance - neck), morsel_heights[rank % morsel_heights.size])
    x = max(distance * distance - y * y, 0.0).sqrt()
    layout.morsels.push(layout.neck() + xy(x, y))
  }

  layout
}

// The picture runs from behind the tail to beyond the deepest morsel.
pub fn Layout.width(self) -> F64 { 200.0 - 2.0 * @tail_x }

// The part of the picture that the player has to see: the eel, its rocks and the morsels.
pub fn Layout.subject(self) -> Area {
  var least = xy(@tail_x, 0.0) - eel_margin, most = xy(@tail_x, 0.0) + eel_margin
  for morsel in @morsels {
    least.y = min(least.y, morsel.y + morsel_margin.least.y)
    most.x = max(most.x, morsel.x + morsel_margin.most.x)
    most.y = max(most.y, morsel.y + morsel_margin.most.y)
  }

  Area { least, most }
}

// The line that the body would lie along in still water, at some length from the tip of the tail.
pub fn Layout.route(self, length: F64) -> Vector {
  bend = (length / 165.0 + F64(@seed % 100) * 2.4).sin()
  xy(@tail_x + length, 52.0 * bend * ease(length, units(neck) + 40.0, units(neck) - 330.0))
}

pub fn Layout.place(self, place: Int) -> Vector { @route(units(place)) }
pub fn Layout.neck(self) -> Vector { @place(neck) }

pub fn Layout.direction(self, place: Int) -> Vector {
  (@place(place + 50) - @place(place - 50)).unit()
}
