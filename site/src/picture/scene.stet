// Everything that the canvas shows of one crevice.
import browser
import ../rules/body { half_knot, reach_with }
import ../rules/forecast { forecast, glimmer }
import ../rules/hunt { Event, Hunt }
import ../rules/reef { Waters }
import ../rules/round { Cue }
import ./camera { Camera }
import ./eel { draw_eel }
import ./effects { Effects }
import ./layout { Layout, units }
import ./marks
import ./palette { Palette, palette_of }
import ./prey { color_of, draw_prey }
import ./scenery
import ./shapes { Pen, placed, white }
import ./pose { Pose }
import ./spine { Spine }
import ./stance { Stance }
import ./vector { Vector, ease, xy }
import ./water

// A morsel's middle is this far behind the spot that the jaws go for.
const morsel_inset = xy(12.0, 0.0)

const swallow_seconds = 0.9

pub data Scene {
  layout: Layout,
  palette: Palette,
  stance: Stance,
  effects: Effects = Effects(),
  time: F64 = 0.0,
  seconds_since_meal: F64 = swallow_seconds,
}

// The still parts of the picture, on canvases of their own.
pub data Layers { back: HTMLCanvasElement, front: HTMLCanvasElement }

pub fn Scene.new(hunt: Hunt, waters: Waters, seed: Int) -> Scene {
  layout = Layout(hunt.crevice, seed)
  Scene { stance: Stance(layout), layout, palette: palette_of(waters) }
}

pub fn Scene.advance(edit self, hunt: Hunt, seconds: F64) {
  @time += seconds
  @seconds_since_meal += seconds
  @effects.advance(seconds)
  @stance.follow(hunt, @layout, @time, seconds)
}

pub fn Scene.react(edit self, cue: Cue, hunt: Hunt) {
  match cue {
    :tied => {
      @effects.add_ripple(@layout.place(half_knot), 80.0, white)
      @effects.add_bubbles(@layout.place(half_knot), 6)
    }
    :refused => @effects.add_ripple(@layout.place(half_knot), 50.0, marks.alarm)
    :braced(place, brace) => @effects.add_chips(@layout.place(place), 4, marks.color_of(brace))
    :slipped => @effects.add_bubbles(@snout(hunt), 4)
    :jaws(event) => @react_to_jaws(event, hunt)
  }
}

fn Scene.react_to_jaws(edit self, event: Event, hunt: Hunt) {
  snout = @snout(hunt)
  match event {
    :gripped | :let_go => @effects.add_bubbles(snout, 5)
    :fell_short | :pulled_off | :pricked => {
      @effects.add_ripple(snout, 70.0, marks.alarm)
      @effects.add_bubbles(snout, 10)
      @effects.jolt(3.0)
    }
    :pried => {
      morsel = @layout.morsels[hunt.eaten - 1]
      @seconds_since_meal = 0.0
      @effects.add_ripple(morsel, 190.0, white)
      @effects.add_chips(morsel, 18, @palette.rock.lit(1.6))
      @effects.add_chips(morsel, 10, color_of(hunt.crevice.morsels[hunt.eaten - 1].prey))
      @effects.add_bubbles(morsel, 22)
      @effects.jolt(11.0)
      for knot in hunt.body.knots {
        @effects.add_ripple(@layout.place(knot.at), 110.0, marks.mint)
      }
    }
  }
}

fn Scene.snout(self, hunt: Hunt) -> Vector { @stance.pose(hunt, @layout, @time, 0.0, 0.0).snout() }

pub fn Scene.paint(self, layers: Layers, camera: Camera, hunt: Hunt) {
  camera.fit(layers.back)
  camera.fit(layers.front)
  if layers.back.get_context("2d") is some(pen) {
    scenery.paint_back(pen, camera, @layout, @palette)
  }

  if layers.front.get_context("2d") is some(pen) {
    scenery.paint_front(pen, camera, @layout, hunt.crevice.rocks, @palette)
  }
}

// `share` is how much of the next tick has already passed.
pub fn Scene.draw(self, pen: Pen, layers: Layers, camera: Camera, hunt: Hunt, share: F64) {
  pose = @stance.pose(hunt, @layout, @time, share, 0.0)

  draw_layer(pen, layers.back, camera)
  water.draw_sunbeams(pen, camera, @palette, @time)
  camera.aim_at_picture(pen)
  water.draw_shoal(pen, camera.corner(), @palette, @time)
  water.draw_weed(pen, camera.corner(), @palette, @time)
  marks.draw_knot_lights(pen, hunt, @layout)
  @draw_morsels(pen, hunt)
  @draw_meal(pen, hunt, pose)
  draw_eel(pen, pose, max(@stance.gape, 0.8 * @meal_left()), @stance.squint)

  draw_layer(pen, layers.front, camera)
  camera.aim_at_picture(pen)
  water.draw_specks(pen, camera.corner(), @time)
  @effects.draw(pen)
  marks.draw_rock_lights(pen, hunt, @layout)
  @draw_guides(pen, camera, hunt, pose.spine, share)
}

fn draw_layer(pen: Pen, layer: HTMLCanvasElement, camera: Camera) {
  camera.aim_at_window(pen)
  pen.draw_image(layer, 0, 0, camera.width, camera.height)
}

fn Scene.draw_morsels(self, pen: Pen, hunt: Hunt) {
  for i in hunt.eaten..hunt.crevice.morsels.size {
    is_held = i == hunt.eaten and hunt.is_holding()
    wriggle = (@time * (if is_held { 40.0 } else { 3.0 }) + F64(i) * 2.0).sin()
    at = @layout.morsels[i] + morsel_inset + xy(if is_held { 3.0 * wriggle } else { 0.0 }, 0.0)
    placed(
      pen,
      at,
      0.04 * wriggle,
      1.05,
      () => draw_prey(pen, hunt.crevice.morsels[i].prey, wriggle),
    )
  }
}

// How much of the last morsel is still in the jaws, from 1 down to 0.
fn Scene.meal_left(self) -> F64 {
  ease(@seconds_since_meal, swallow_seconds, swallow_seconds / 2.0)
}

fn Scene.draw_meal(self, pen: Pen, hunt: Hunt, pose: Pose) {
  meal = hunt.crevice.morsels.get(hunt.eaten - 1) else return
  left = @meal_left()
  if left == 0.0 { return }
  at = pose.snout() + pose.facing * (44.0 * left - 40.0)
  placed(pen, at, pose.facing.angle(), left, () => draw_prey(pen, meal.prey, (@time * 30.0).sin()))
}

fn Scene.draw_guides(self, pen: Pen, camera: Camera, hunt: Hunt, spine: Spine, share: F64) {
  morsel = hunt.morsel() else return
  (at, outlook) = (@layout.morsels[hunt.eaten], forecast(hunt))
  marks.draw_count(pen, hunt, at + morsel_inset, share)
  supplied = if hunt.is_holding() { hunt.pull() } else { outlook.pull }
  placed(
    pen,
    at + morsel_inset - xy(0.0, 62.0),
    0.0,
    1.0,
    () => marks.draw_pips(pen, morsel.pull, supplied),
  )
  if not outlook.can_reach() {
    marks.draw_shortfall(pen, @layout, at, reach_with(outlook.landings.size))
  }

  marks.draw_landings(pen, outlook, @layout, camera.turn())
  if glimmer(hunt) is some(landing) {
    marks.draw_glimmer(pen, landing, spine, share * units(hunt.crevice.pace), 1.0)
  }
}
