// Decides which keys, clicks and taps count. These are all of the guards on input.
//
// In this file:
// - `hear_key` ignores keys behind "End this run?", a key that's held down, and Space and Enter as
//   a run's score appears.
// - `hear_press` and `hear_click` drop the rest of a double click on a dialog, which
//   double_clicks.stet recognizes.
// - `act_on_press` lets the canvas and gauges.stet's QuickButton act as the pointer goes down, and
//   `hear_click` then drops that press's click.
//
// Elsewhere:
// - `.shield`, in gauges.css, keeps a click on the disabled Flick button from reaching the canvas.
// - The Page, in app.stet, keeps a click from moving the focus.
// - commands.stet says which shortcuts work on which screen.
// - game.stet ignores a press while the eel swims in or out, and holds back a crevice's result so
//   that a late press can't dismiss it.
// - Stet itself ignores a quick second press on a control that has taken another's place.
import browser
import widgets/shortcuts
import ./commands
import ./double_clicks
import ./game

var listener = shortcuts.Listener()

pub fn hear_key(event: KeyEvent) {
  if game.is_asking { return }

  // A press that was meant for the eel doesn't skip a run's score.
  if game.is_score_new and event.key is " " | "Enter" {
    event.prevent_default()
    return
  }

  // A held Space would otherwise tie knot after knot, and then dismiss the result.
  if event.repeat {
    if event.key == " " { event.prevent_default() }
  } else if @listener.press(event, commands.available) is some(action) {
    commands.run(action)
  }
}

// What a press of the pointer has turned out to be, which decides the click that ends it.
type Press =
  | ordinary
  // It's the rest of a double click on a dialog.
  | echo
  // A control has acted on it. A finger's click goes to whatever is under it as it lifts, which may
  // be a button that has just appeared.
  | used

var latest_press = Press.ordinary

// These listeners hear each event before any part of the page does.
pub fn listen() {
  window.on_pointerdown(event => hear_press(event), capture: true)
  window.on_click(event => hear_click(event), capture: true)
  window.on_keydown(_ => double_clicks.note_other_input(), capture: true)
}

fn hear_press(event: browser.PointerEvent) {
  double_clicks.note_other_input()
  @latest_press = if double_clicks.is_echo(event) { :echo } else { :ordinary }
  if @latest_press == :echo { event.stop_propagation() }
}

// Acts at once if the press is of the main button, and uses that press up.
pub fn act_on_press(button: Int, act: fn()) {
  if button != 0 { return }
  @latest_press = :used
  act()
}

fn hear_click(event: browser.PointerEvent) {
  // A key that presses a button sends a click too, but one that has no count.
  if event.detail == 0 { return }

  match @latest_press {
    :ordinary => double_clicks.note_click(event)
    :echo | :used => {
      event.stop_propagation()
      event.prevent_default()
    }
  }

  @latest_press = :ordinary
}
