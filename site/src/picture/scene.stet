// Everything that the canvas shows of one crevice.
import browser
import ../rules/hunt { Hunt }
import ../rules/reef { Waters }
import ./camera { Camera }
import ./eel { draw_eel }
import ./layout { Layout }
import ./palette { Palette, palette_of }
import ./scenery
import ./shapes { Pen }
import ./stance { Stance }
import ./water

pub data Scene { layout: Layout, palette: Palette, stance: Stance, time: F64 = 0.0 }

// The still parts of the picture, on canvases of their own.
pub data Layers { back: HTMLCanvasElement, front: HTMLCanvasElement }

pub fn Scene.new(hunt: Hunt, waters: Waters, seed: Int) -> Scene {
  layout = Layout(hunt.crevice, seed)
  Scene { stance: Stance(layout), layout, palette: palette_of(waters) }
}

pub fn Scene.advance(edit self, hunt: Hunt, seconds: F64) {
  @time += seconds
  @stance.follow(hunt, @layout, @time, seconds)
}

pub fn Scene.paint(self, layers: Layers, camera: Camera, hunt: Hunt) {
  camera.fit(layers.back)
  camera.fit(layers.front)
  if layers.back.get_context("2d") is some(pen) {
    scenery.paint_back(pen, camera, @layout, @palette)
  }

  if layers.front.get_context("2d") is some(pen) {
    scenery.paint_front(pen, camera, @layout, hunt.crevice.rocks, @palette)
  }
}

// `share` is how much of the next tick has already passed.
pub fn Scene.draw(self, pen: Pen, layers: Layers, camera: Camera, hunt: Hunt, share: F64) {
  draw_layer(pen, layers.back, camera)
  water.draw_sunbeams(pen, camera, @palette, @time)
  camera.aim_at_picture(pen)
  water.draw_shoal(pen, camera.corner(), @palette, @time)
  water.draw_weed(pen, camera.corner(), @palette, @time)
  draw_eel(pen, @stance.pose(hunt, @layout, @time, share, 0.0), @stance.gape, @stance.squint)

  draw_layer(pen, layers.front, camera)
  camera.aim_at_picture(pen)
  water.draw_specks(pen, camera.corner(), @time)
}

fn draw_layer(pen: Pen, layer: HTMLCanvasElement, camera: Camera) {
  camera.aim_at_window(pen)
  pen.draw_image(layer, 0, 0, camera.width, camera.height)
}
