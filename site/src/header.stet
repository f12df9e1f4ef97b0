// The strip along the top of the page: where the eel is, and the toolbar.
import icons { Drawing, Icon }
import ./commands { Action }
import ./game
import ./rules/reef { level_count }

table icon_of(action: Action, has_sound: Bool) -> Drawing? {
  :tie          | _     => none
  :flick        | _     => none
  :start_over   | _     => icons.rotate_ccw
  :demonstrate  | _     => icons.eye
  :open_map     | _     => icons.map
  :toggle_sound | true  => icons.volume_2
  :toggle_sound | false => icons.volume_x
  :open_help    | _     => icons.circle_question_mark
}

live has_sound = game.settings.value.has_sound

pub view Header() {
  <header>
    if game.outing is :crevice(index) | :demonstration(index) {
      <hgroup>
        <p>"{game.level.waters.title} · {index + 1} of {level_count}"</p>
        <h1>{game.level.name}</h1>
      </hgroup>
    }
    if game.outing is :open_reef(run) {
      <hgroup>
        <p>"The Open Reef · {run.meals(game.round.hunt.eaten)} eaten"</p>
        <h1>{game.level.name}</h1>
      </hgroup>
    }
    <nav aria-label="Game">
      for command in commands.available key command.id {
        icon = icon_of(command.id, @has_sound) else continue
        <button
          class="icon ghost"
          aria-label={command.label}
          aria-pressed={if command.id == :toggle_sound { some(@has_sound) } else { none }}
          data-tip={command.label}
          data-tip-keys={command.keys.upper_ascii()}
          on.click={commands.run(command.id)}
        >
          <Icon name={icon}/>
        </button>
      }
    </nav>
  </header>
}
