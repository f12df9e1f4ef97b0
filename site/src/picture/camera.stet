// How the picture is fitted to the window.
import browser
import math { pi }
import ./layout { Layout, picture_height }
import ./shapes { Pen }
import ./vector { Area, Vector, xy }

// The window's size is in the page's pixels, and `pixel_ratio` of the screen's go to each of those.
// The picture has its origin at `middle`, and `scale` pixels to each of its units. `shift` moves
// the whole picture, by its own units.
pub data Camera {
  width: F64,
  height: F64,
  pixel_ratio: F64,
  scale: F64,
  middle: Vector,
  shift: Vector = Vector {},
}

// The picture fills the window. It shrinks and moves only as much as it takes to put the eel and
// the morsels inside `room`, which is the part of the window that no words or panels cover.
pub fn Camera.new(width: F64, height: F64, pixel_ratio: F64, room: Area, layout: Layout) -> Camera {
  var picture = xy(layout.width(), picture_height), subject = layout.subject()
  if is_tall(width, height) {
    picture = xy(picture.y, picture.x)
    subject = subject.turned_upright()
  }

  scale = min(times_into(picture, xy(width, height)), times_into(subject.size(), room.size()))
  (least, most) = (room.least - subject.least * scale, room.most - subject.most * scale)
  middle = xy(min(max(width / 2.0, least.x), most.x), min(max(height / 2.0, least.y), most.y))
  Camera { width, height, pixel_ratio, scale, middle }
}

// How many times larger a box could be, and still fit inside another.
fn times_into(inner: Vector, outer: Vector) -> F64 { min(outer.x / inner.x, outer.y / inner.y) }

// On a tall screen, the picture is turned so that the eel swims upward.
fn is_tall(width: F64, height: F64) -> Bool { height > width * 1.15 }

pub fn Camera.is_upright(self) -> Bool { is_tall(@width, @height) }

pub fn Camera.turn(self) -> F64 {
  if @is_upright() { -pi / 2.0 } else { 0.0 }
}

// All that shows lies between this corner and its opposite, in the picture's units.
pub fn Camera.corner(self) -> Vector {
  (x, y) = (max(@middle.x, @width - @middle.x), max(@middle.y, @height - @middle.y))
  (if @is_upright() { xy(y, x) } else { xy(x, y) }) / @scale
}

// Gives a canvas the window's size, which also wipes it.
pub fn Camera.fit(self, canvas: HTMLCanvasElement) {
  canvas.width = (@width * @pixel_ratio).ceil()
  canvas.height = (@height * @pixel_ratio).ceil()
}

pub fn Camera.aim_at_window(self, pen: Pen) {
  shift = (if @is_upright() { -@shift.across() } else { @shift }) * (@scale * @pixel_ratio)
  pen.set_transform(@pixel_ratio, 0, 0, @pixel_ratio, shift.x, shift.y)
}

pub fn Camera.aim_at_picture(self, pen: Pen) {
  @aim_at_window(pen)
  pen.translate(@middle.x, @middle.y)
  pen.rotate(@turn())
  pen.scale(@scale, @scale)
}
