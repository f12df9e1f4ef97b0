// Draws one frame of a scene.
import browser
import ../rules/closing { closing }
import ../rules/glimmer { glimmer }
import ../rules/hunt { Hunt }
import ../rules/round { Round }
import ../rules/verdict { verdict }
import ./camera { Camera }
import ./eel { draw_eel }
import ./ink
import ./layout { dots_rise, morsel_inset, units }
import ./marks
import ./pose { Pose }
import ./prey { draw_prey }
import ./scene { Scene }
import ./scenery
import ./shapes { Color, Pen, placed }
import ./vector { Vector, heading, xy }
import ./water

// The still parts of the picture, on canvases of their own.
pub data Layers { back: HTMLCanvasElement, front: HTMLCanvasElement }

// `is_calm` is for people who've asked for less motion. It keeps the view from shaking or panning.
pub data Options { shows_glimmer: Bool, is_calm: Bool }

pub fn Layers.paint(self, camera: Camera, scene: Scene, hunt: Hunt) {
  camera.fit(@back)
  camera.fit(@front)
  if @back.get_context("2d") is some(pen) {
    scenery.paint_back(pen, camera, scene.layout, scene.palette)
  }

  if @front.get_context("2d") is some(pen) {
    scenery.paint_front(pen, camera, scene.layout, hunt.crevice.rocks, scene.palette)
  }
}

pub fn draw_frame(
  pen: Pen,
  layers: Layers,
  camera: Camera,
  scene: Scene,
  round: Round,
  options: Options,
) {
  bedrock = scenery.bedrock(scene.palette)
  shift = xy(scene.passage.pan(), 0.0) + heading(scene.time * 90.0) * scene.effects.shake
  wash(pen, camera, bedrock)
  draw_crevice(
    pen,
    layers,
    Camera { ..camera, shift: if options.is_calm { Vector {} } else { shift } },
    scene,
    round,
    options,
  )
  if scene.passage != :here { wash(pen, camera, bedrock.faded(scene.passage.darkness())) }
}

fn wash(pen: Pen, camera: Camera, color: Color) {
  camera.aim_at_window(pen)
  pen.fill_style = color.css()
  pen.fill_rect(0, 0, camera.width, camera.height)
}

fn draw_crevice(
  pen: Pen,
  layers: Layers,
  camera: Camera,
  scene: Scene,
  round: Round,
  options: Options,
) {
  (hunt, time) = (round.hunt, scene.time)
  pose = scene.pose(hunt, round.tick_share)

  draw_layer(pen, layers.back, camera)
  pen.save()
  clip_to_layer(pen, camera)
  water.draw_sunbeams(pen, camera, scene.palette, time)
  camera.aim_at_picture(pen)
  water.draw_shoal(pen, camera.corner(), scene.palette, scene.flow, time)
  water.draw_streaks(pen, camera.corner(), scene.flow)
  water.draw_weed(pen, camera.corner(), scene.palette, scene.flow, time)
  marks.draw_knot_lights(pen, hunt, scene.layout)
  draw_morsels(pen, scene, hunt)
  draw_meal(pen, scene, hunt, pose)
  draw_eel(pen, pose, max(scene.stance.gape, 0.8 * scene.meal_left()), scene.stance.squint)
  pen.restore()

  draw_layer(pen, layers.front, camera)
  camera.aim_at_picture(pen)
  ink.draw_ink(pen, scene.ink, scene.layout, time)
  water.draw_specks(pen, camera.corner(), scene.flow, time)
  scene.effects.draw(pen)
  marks.draw_rock_lights(pen, hunt, scene.layout)
  if scene.passage == :here { draw_guides(pen, camera, scene, round, pose, options) }
}

fn draw_layer(pen: Pen, layer: HTMLCanvasElement, camera: Camera) {
  camera.aim_at_window(pen)
  pen.draw_image(layer, 0, 0, camera.width, camera.height)
}

// While the view pans, this keeps the eel from showing in the solid rock beyond the walls.
fn clip_to_layer(pen: Pen, camera: Camera) {
  pen.begin_path()
  pen.rect(2, 2, camera.width - 4.0, camera.height - 4.0)
  pen.clip()
}

fn draw_morsels(pen: Pen, scene: Scene, hunt: Hunt) {
  for i in hunt.eaten..hunt.crevice.morsels.size {
    is_held = i == hunt.eaten and hunt.is_holding()
    wriggle = (scene.time * (if is_held { 40.0 } else { 3.0 }) + F64(i) * 2.0).sin()
    at = scene.layout.morsels[i] + morsel_inset + xy(if is_held { 3.0 * wriggle } else { 0.0 }, 0.0)
    placed(
      pen,
      at,
      0.04 * wriggle,
      1.05,
      () => draw_prey(
        pen,
        hunt.crevice.morsels[i].prey,
        wriggle,
        i == hunt.eaten and hunt.is_cracked,
      ),
    )
  }
}

fn draw_meal(pen: Pen, scene: Scene, hunt: Hunt, pose: Pose) {
  meal = hunt.crevice.morsels.get(hunt.eaten - 1) else return
  left = scene.meal_left()
  if left == 0.0 { return }
  at = pose.snout() + pose.facing * (44.0 * left - 40.0)
  placed(
    pen,
    at,
    pose.facing.angle(),
    left,
    () => draw_prey(pen, meal.prey, (scene.time * 30.0).sin(), is_cracked: true),
  )
}

fn draw_guides(pen: Pen, camera: Camera, scene: Scene, round: Round, pose: Pose, options: Options) {
  hunt = round.hunt
  morsel = hunt.morsel() else return
  bite = verdict(hunt) else return
  (at, found) = (scene.layout.morsels[hunt.eaten], closing(hunt))
  if not round.is_spent() {
    marks.draw_count(pen, hunt, at + morsel_inset, round.tick_share)
  }

  placed(
    pen,
    at + morsel_inset - xy(0.0, dots_rise),
    0.0,
    1.0,
    () => marks.draw_dots(pen, morsel.pull, bite),
  )
  if not found.can_reach() {
    marks.draw_shortfall(pen, scene.layout, at, found.body.reach())
  }

  marks.draw_landings(pen, bite.landings, scene.layout, camera.turn())
  if options.shows_glimmer and glimmer(round) is some(shown) {
    marks.draw_glimmer(
      pen,
      shown,
      pose.spine,
      round.tick_share * units(hunt.pace()),
      ink.clearness(scene.ink, shown.landing.at),
    )
  }
}
