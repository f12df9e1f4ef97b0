// How the picture is fitted to the window.
import browser
import ./layout { Layout, picture_height }
import ./shapes { Pen }
import ./vector { Area, Vector, xy }

// In a window that's more than this many times as tall as it's wide, the picture is turned upright,
// so that the eel swims upward. The style sheets write this as 20 / 23, under "upright" in
// style.css, and sizes.tests checks that the two agree.
pub const upright_ratio = 1.15

// The window's size is in the page's pixels, and `pixel_ratio` of the screen's go to each of those.
// The picture has its origin at `middle`, and `scale` pixels to each of its units. `shift` moves
// the whole picture, by its own units.
pub data Camera {
  width: F64,
  height: F64,
  pixel_ratio: F64,
  scale: F64,
  middle: Vector,
  shift: Vector = Vector {},
}

// The picture fills the window. It shrinks and moves only as much as it takes to put the eel and
// the morsels inside `room`, which is the part of the window that no words or panels cover.
pub fn Camera.new(width: F64, height: F64, pixel_ratio: F64, room: Area, layout: Layout) -> Camera {
  is_upright = is_tall(width, height)
  picture = turned(xy(layout.width(), picture_height), is_upright).abs()
  Area { least: first, most: last } = layout.subject()
  subject = Area.between(turned(first, is_upright), turned(last, is_upright))

  scale = min(times_into(picture, xy(width, height)), times_into(subject.size(), room.size()))
  (least, most) = (room.least - subject.least * scale, room.most - subject.most * scale)
  middle = xy(min(max(width / 2.0, least.x), most.x), min(max(height / 2.0, least.y), most.y))
  Camera { width, height, pixel_ratio, scale, middle }
}

// How many times larger a box could be, and still fit inside another.
fn times_into(inner: Vector, outer: Vector) -> F64 { min(outer.x / inner.x, outer.y / inner.y) }

fn is_tall(width: F64, height: F64) -> Bool { height > width * upright_ratio }

pub fn Camera.is_upright(self) -> Bool { is_tall(@width, @height) }

// How a vector of the picture lies in the window. Upright, that's a quarter turn counterclockwise.
fn turned(vector: Vector, is_upright: Bool) -> Vector {
  if is_upright { -vector.across() } else { vector }
}

// The same turn as an angle, for a pen.
pub fn Camera.turn(self) -> F64 { turned(xy(1.0, 0.0), @is_upright()).angle() }

// All that shows lies between this corner and its opposite, in the picture's units.
pub fn Camera.corner(self) -> Vector {
  (x, y) = (max(@middle.x, @width - @middle.x), max(@middle.y, @height - @middle.y))
  turned(xy(x, y), @is_upright()).abs() / @scale
}

// Gives a canvas the window's size, which also wipes it.
pub fn Camera.fit(self, canvas: HTMLCanvasElement) {
  canvas.width = (@width * @pixel_ratio).ceil()
  canvas.height = (@height * @pixel_ratio).ceil()
}

pub fn Camera.aim_at_window(self, pen: Pen) {
  shift = turned(@shift, @is_upright()) * (@scale * @pixel_ratio)
  pen.set_transform(@pixel_ratio, 0, 0, @pixel_ratio, shift.x, shift.y)
}

pub fn Camera.aim_at_picture(self, pen: Pen) {
  @aim_at_window(pen)
  pen.translate(@middle.x, @middle.y)
  pen.rotate(@turn())
  pen.scale(@scale, @scale)
}
