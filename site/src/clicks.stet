// Drops the clicks and taps that the player didn't mean, before any part of the page hears them.
import browser
import ./game
import ./picture/vector { Vector, xy }

// A press that's this soon after a click and this near it is the rest of a double click.
const double_click_time = 500ms
const double_click_pixels = 30.0

data Click { at: Vector, time: MonotonicTime }

fn click_of(event: browser.PointerEvent) -> Click {
  Click { at: xy(event.client_x, event.client_y), time: Clock.monotonic() }
}

fn Click.repeats(self, first: Click) -> Bool {
  @time - first.time <= double_click_time and (@at - first.at).length() <= double_click_pixels
}

// The player's latest input, if that was a click while a dialog was open.
var dialog_click: Click? = none

// The last click that closed a dialog, or put another in its place.
var closing_click: Click? = none

task note_closing_click {
  restart on game.sheet

  if @dialog_click is some(click) { @closing_click = click }
}

// Whether to drop the click that comes as the latest press is let go.
var drops_click = false

pub fn guard() {
  window.on_pointerdown(event => hear_press(event), capture: true)
  window.on_click(event => hear_click(event), capture: true)
  window.on_keydown(_ => @dialog_click = none, capture: true)
}

// Says whether a press is of the main button, for a control that acts as it goes down. That uses it
// up, since a finger's click goes to whatever is under it as it lifts, which may be new.
pub fn take_press(button: Int) -> Bool {
  if button == 0 { @drops_click = true }
  button == 0
}

fn hear_press(event: browser.PointerEvent) {
  @dialog_click = none
  @drops_click = @closing_click is some(first) and click_of(event).repeats(first)
  if @drops_click { event.stop_propagation() }
}

fn hear_click(event: browser.PointerEvent) {
  // A key that presses a button sends a click too, but one that has no count.
  if event.detail == 0 { return }

  if @drops_click {
    @drops_click = false
    event.stop_propagation()
    event.prevent_default()
  } else if game.sheet is not none {
    @dialog_click = click_of(event)
  }
}
