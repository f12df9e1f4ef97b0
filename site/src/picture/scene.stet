// Everything that the canvas shows of one crevice.
import browser
import ../rules/hunt { Hunt }
import ./camera { Camera }
import ./eel { draw_eel }
import ./layout { Layout }
import ./shapes { Pen }
import ./stance { Stance }

pub data Scene { layout: Layout, stance: Stance, time: F64 = 0.0 }

pub fn Scene.new(hunt: Hunt, seed: Int) -> Scene {
  layout = Layout(hunt.crevice, seed)
  Scene { stance: Stance(layout), layout }
}

pub fn Scene.advance(edit self, hunt: Hunt, seconds: F64) {
  @time += seconds
  @stance.follow(hunt, @layout, @time, seconds)
}

// `share` is how much of the next tick has already passed.
pub fn Scene.draw(self, pen: Pen, camera: Camera, hunt: Hunt, share: F64) {
  camera.aim_at_window(pen)
  pen.fill_style = "#0d5570"
  pen.fill_rect(0, 0, camera.width, camera.height)
  camera.aim_at_picture(pen)
  draw_eel(pen, @stance.pose(hunt, @layout, @time, share, 0.0), @stance.gape, @stance.squint)
}
