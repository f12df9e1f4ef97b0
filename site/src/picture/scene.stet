// Everything that the canvas shows of one crevice.
import browser
import ../rules/body { reach_with }
import ../rules/forecast { forecast, glimmer }
import ../rules/hunt { Hunt }
import ../rules/reef { Waters }
import ./camera { Camera }
import ./eel { draw_eel }
import ./layout { Layout, units }
import ./marks
import ./palette { Palette, palette_of }
import ./prey { draw_prey }
import ./scenery
import ./shapes { Pen, placed }
import ./spine { Spine }
import ./stance { Stance }
import ./vector { xy }
import ./water

// A morsel's middle is this far behind the spot that the jaws go for.
const morsel_inset = xy(12.0, 0.0)

pub data Scene { layout: Layout, palette: Palette, stance: Stance, time: F64 = 0.0 }

// The still parts of the picture, on canvases of their own.
pub data Layers { back: HTMLCanvasElement, front: HTMLCanvasElement }

pub fn Scene.new(hunt: Hunt, waters: Waters, seed: Int) -> Scene {
  layout = Layout(hunt.crevice, seed)
  Scene { stance: Stance(layout), layout, palette: palette_of(waters) }
}

pub fn Scene.advance(edit self, hunt: Hunt, seconds: F64) {
  @time += seconds
  @stance.follow(hunt, @layout, @time, seconds)
}

pub fn Scene.paint(self, layers: Layers, camera: Camera, hunt: Hunt) {
  camera.fit(layers.back)
  camera.fit(layers.front)
  if layers.back.get_context("2d") is some(pen) {
    scenery.paint_back(pen, camera, @layout, @palette)
  }

  if layers.front.get_context("2d") is some(pen) {
    scenery.paint_front(pen, camera, @layout, hunt.crevice.rocks, @palette)
  }
}

// `share` is how much of the next tick has already passed.
pub fn Scene.draw(self, pen: Pen, layers: Layers, camera: Camera, hunt: Hunt, share: F64) {
  pose = @stance.pose(hunt, @layout, @time, share, 0.0)

  draw_layer(pen, layers.back, camera)
  water.draw_sunbeams(pen, camera, @palette, @time)
  camera.aim_at_picture(pen)
  water.draw_shoal(pen, camera.corner(), @palette, @time)
  water.draw_weed(pen, camera.corner(), @palette, @time)
  marks.draw_knot_lights(pen, hunt, @layout)
  @draw_morsels(pen, hunt)
  draw_eel(pen, pose, @stance.gape, @stance.squint)

  draw_layer(pen, layers.front, camera)
  camera.aim_at_picture(pen)
  water.draw_specks(pen, camera.corner(), @time)
  marks.draw_rock_lights(pen, hunt, @layout)
  @draw_guides(pen, camera, hunt, pose.spine, share)
}

fn draw_layer(pen: Pen, layer: HTMLCanvasElement, camera: Camera) {
  camera.aim_at_window(pen)
  pen.draw_image(layer, 0, 0, camera.width, camera.height)
}

fn Scene.draw_morsels(self, pen: Pen, hunt: Hunt) {
  for i in hunt.eaten..hunt.crevice.morsels.size {
    is_held = i == hunt.eaten and hunt.is_holding()
    wriggle = (@time * (if is_held { 40.0 } else { 3.0 }) + F64(i) * 2.0).sin()
    at = @layout.morsels[i] + morsel_inset + xy(if is_held { 3.0 * wriggle } else { 0.0 }, 0.0)
    placed(
      pen,
      at,
      0.04 * wriggle,
      1.05,
      () => draw_prey(pen, hunt.crevice.morsels[i].prey, wriggle),
    )
  }
}

fn Scene.draw_guides(self, pen: Pen, camera: Camera, hunt: Hunt, spine: Spine, share: F64) {
  morsel = hunt.morsel() else return
  (at, outlook) = (@layout.morsels[hunt.eaten], forecast(hunt))
  marks.draw_count(pen, hunt, at + morsel_inset, share)
  supplied = if hunt.is_holding() { hunt.pull() } else { outlook.pull }
  placed(
    pen,
    at + morsel_inset - xy(0.0, 62.0),
    0.0,
    1.0,
    () => marks.draw_pips(pen, morsel.pull, supplied),
  )
  if not outlook.can_reach {
    marks.draw_shortfall(pen, @layout, at, reach_with(outlook.landings.size))
  }

  marks.draw_landings(pen, outlook, @layout, camera.turn())
  if glimmer(hunt) is some(landing) {
    marks.draw_glimmer(pen, landing, spine, share * units(hunt.crevice.pace), 1.0)
  }
}
