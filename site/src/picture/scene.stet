// All that the picture keeps from one frame to the next.
import ../rules/body { half_knot, segment }
import ../rules/hunt { Event, Hunt }
import ../rules/reef { Level }
import ../rules/cue { Cue }
import ./effects { Effects }
import ./flow { Flow }
import ./layout { Layout, meal_jolt }
import ./marks
import ./palette { Palette, palette_of }
import ./passage { Passage }
import ./pose { Pose }
import ./prey { color_of }
import ./shapes { white }
import ./stance { Stance }
import ./vector { ease }

const swallow_seconds = 0.9

pub data Scene {
  layout: Layout,
  palette: Palette,
  ink: List<Int>,
  stance: Stance,
  effects: Effects = Effects(),
  flow: Flow = Flow {},
  passage: Passage = :arriving(0.0),
  time: F64 = 0.0,
  seconds_since_meal: F64 = swallow_seconds,
}

pub fn Scene.new(level: Level, seed: Int) -> Scene {
  layout = Layout(level.crevice, seed)
  Scene { stance: Stance(layout), layout, palette: palette_of(level.waters), ink: level.ink }
}

pub fn Scene.advance(edit self, hunt: Hunt, seconds: F64) {
  @time += seconds
  @seconds_since_meal += seconds
  @effects.advance(seconds)
  @flow.follow(hunt.tide(), seconds)
  @passage = @passage.after(seconds)
  @stance.follow(hunt, @layout, @time, seconds)
  if @passage is :leaving(_) { @stance.dive(seconds) }
}

// `share` is how much of the next tick has already passed.
pub fn Scene.pose(self, hunt: Hunt, share: F64) -> Pose {
  @stance.pose(hunt, @layout, @time, share, @passage.slide())
}

// How much of the last morsel is still in the jaws, from 1 down to 0.
pub fn Scene.meal_left(self) -> F64 {
  ease(@seconds_since_meal, swallow_seconds, swallow_seconds / 2.0)
}

pub fn Scene.react(edit self, cue: Cue, hunt: Hunt) {
  match cue {
    :tied => {
      @effects.add_ripple(@layout.place(half_knot), 80.0, white)
      @effects.add_bubbles(@layout.place(half_knot), 6)
    }
    :refused => @effects.add_ripple(@layout.place(half_knot), 50.0, marks.alarm)
    :flicked(from, to) => {
      @stance.flick(hunt, to - from)
      for place in from..to by segment { @effects.add_bubbles(@layout.place(place), 2) }
      @effects.add_ripple(@layout.place(to), 70.0, white)
    }
    :braced(place, brace) => @effects.add_chips(@layout.place(place), 4, marks.color_of(brace))
    :slipped => @effects.add_bubbles(@pose(hunt, 0.0).snout(), 4)
    :jaws(event) => @react_to_jaws(event, hunt)
    :clam_shut => @effects.add_ripple(@layout.morsels[hunt.eaten], 110.0, marks.alarm)
  }
}

fn Scene.react_to_jaws(edit self, event: Event, hunt: Hunt) {
  snout = @pose(hunt, 0.0).snout()
  match event {
    :gripped | :let_go => @effects.add_bubbles(snout, 5)
    :fell_short | :pulled_off | :flinched => {
      @effects.add_ripple(snout, 70.0, marks.alarm)
      @effects.add_bubbles(snout, 10)
      @effects.jolt(3.0)
    }
    :cracked => {
      @effects.add_ripple(@layout.morsels[hunt.eaten], 110.0, marks.mint)
      @effects.add_chips(@layout.morsels[hunt.eaten], 12, color_of(:clam))
      @effects.jolt(5.0)
    }
    :pried => {
      morsel = @layout.morsels[hunt.eaten - 1]
      @seconds_since_meal = 0.0
      @effects.add_ripple(morsel, 190.0, white)
      @effects.add_chips(morsel, 18, @palette.rock.lit(1.6))
      @effects.add_chips(morsel, 10, color_of(hunt.crevice.morsels[hunt.eaten - 1].prey))
      @effects.add_bubbles(morsel, 22)
      @effects.jolt(meal_jolt)
      for knot in hunt.body.knots {
        @effects.add_ripple(@layout.place(knot.at), 110.0, marks.mint)
      }
    }
  }
}
