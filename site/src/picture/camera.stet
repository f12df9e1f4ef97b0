// How the picture is fitted to the window.
import browser
import math { pi }
import ./layout { picture_height }
import ./shapes { Pen }
import ./vector { Vector, xy }

// On a tall screen, the header and the gauges take this many pixels, and the picture goes between.
const header_height = 50.0
const gauges_height = 180.0

// The window's size is in the page's pixels, and `pixel_ratio` of the screen's go to each of those.
// `shift` moves the whole picture, by its own units.
pub data Camera {
  width: F64,
  height: F64,
  pixel_ratio: F64,
  picture_width: F64,
  shift: Vector = Vector {},
}

// On a tall screen, the picture is turned so that the eel swims upward.
pub fn Camera.is_upright(self) -> Bool { @height > @width * 1.15 }

pub fn Camera.turn(self) -> F64 {
  if @is_upright() { -pi / 2.0 } else { 0.0 }
}

pub fn Camera.scale(self) -> F64 {
  if @is_upright() {
    min(
      max(@height - header_height - gauges_height, @height / 2.0) / @picture_width,
      @width / picture_height,
    )
  } else {
    min(@width / @picture_width, @height / picture_height)
  }
}

// How far the middle of the picture is above the middle of the window.
fn Camera.lift(self) -> F64 {
  if @is_upright() { (gauges_height - header_height) / 2.0 } else { 0.0 }
}

// The far corner of what shows, in the picture's units. The near corner is its opposite.
pub fn Camera.corner(self) -> Vector {
  (if @is_upright() { xy(@height + 2.0 * @lift(), @width) } else { xy(@width, @height) })
    / (2.0 * @scale())
}

// Gives a canvas the window's size, which also wipes it.
pub fn Camera.fit(self, canvas: HTMLCanvasElement) {
  canvas.width = (@width * @pixel_ratio).ceil()
  canvas.height = (@height * @pixel_ratio).ceil()
}

pub fn Camera.aim_at_window(self, pen: Pen) {
  shift = (if @is_upright() { -@shift.across() } else { @shift }) * (@scale() * @pixel_ratio)
  pen.set_transform(@pixel_ratio, 0, 0, @pixel_ratio, shift.x, shift.y)
}

pub fn Camera.aim_at_picture(self, pen: Pen) {
  @aim_at_window(pen)
  pen.translate(@width / 2.0, @height / 2.0 - @lift())
  pen.rotate(@turn())
  pen.scale(@scale(), @scale())
}
