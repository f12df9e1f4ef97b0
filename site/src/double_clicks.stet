// Recognizes the rest of a double click that has closed a dialog, which would land on whatever was
// behind it. input.stet tells this what the player does, and drops what it recognizes.
import browser
import ./game
import ./picture/vector { Vector, xy }

const double_click_time = 500ms
const double_click_pixels = 30.0

data Click { at: Vector, time: MonotonicTime }

fn click_of(event: browser.PointerEvent) -> Click {
  Click { at: xy(event.client_x, event.client_y), time: Clock.monotonic() }
}

// The last click that closed a dialog, or put another in its place.
var closing_click: Click? = none

// Whether this press comes so soon after that click, and so near it, that it's the same gesture.
pub fn is_echo(press: browser.PointerEvent) -> Bool {
  first = @closing_click else return false
  next = click_of(press)
  next.time - first.time <= double_click_time
    and (next.at - first.at).length() <= double_click_pixels
}

// A click is heard before the page acts on it, so nothing yet says that it will close the dialog.
// It waits here, and becomes the closing click if the dialog changes before any other input comes.
var click_in_a_dialog: Click? = none

pub fn note_click(event: browser.PointerEvent) {
  if game.sheet is not none { @click_in_a_dialog = click_of(event) }
}

pub fn note_other_input() { @click_in_a_dialog = none }

task note_change_of_dialog {
  restart on game.sheet

  if @click_in_a_dialog is some(click) { @closing_click = click }
}
