// What the toolbar and the keys can do.
import widgets/shortcuts { Command }
import ./game

pub type Action = tie | flick | start_over | demonstrate | open_map | toggle_sound | open_help

pub const all: List<Command<Action>> = [
  Command { id: :tie, label: "Tie a knot", keys: "space" },
  Command { id: :flick, label: "Flick", keys: "f" },
  Command { id: :start_over, label: "Start over", keys: "r" },
  Command { id: :demonstrate, label: "Show me", keys: "s" },
  Command { id: :open_map, label: "Reef map", keys: "m" },
  Command { id: :toggle_sound, label: "Sound", keys: "v" },
  Command { id: :open_help, label: "How to play", keys: "?" },
]

pub live available = all.filter(command => is_available(command.id))

fn is_available(action: Action) -> Bool {
  is_title = game.outing is :title(_)
  match action {
    // On the title and on a result, Space belongs to the button that has the focus.
    :tie => not is_title and not game.shows_result
    :flick => game.can_flick
    :start_over => not is_title
    :demonstrate => game.outing is :crevice(_)
    :open_map | :toggle_sound | :open_help => true
  }
}

pub fn run(action: Action) {
  match action {
    :tie => game.press()
    :flick => game.flick()
    :start_over => game.start_over()
    :demonstrate => game.demonstrate()
    :open_map => game.open(:map)
    :toggle_sound => game.toggle_sound()
    :open_help => game.open(:help)
  }
}
