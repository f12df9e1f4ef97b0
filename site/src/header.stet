// The strip along the top of the page: where the eel is, and the toolbar.
import icons { Drawing, Icon }
import ./commands { Action }
import ./game
import ./rules/reef { level_count }

table icon_of(action: Action) -> Drawing? {
  :tie         => none
  :start_over  => icons.rotate_ccw
  :demonstrate => icons.eye
  :open_map    => icons.map
  :open_help   => icons.circle_question_mark
}

pub view Header() {
  <header>
    if game.outing is :crevice(index) | :demonstration(index) {
      <hgroup>
        <p>"{game.level.waters.title} · {index + 1} of {level_count}"</p>
        <h1>{game.level.name}</h1>
      </hgroup>
    }
    if game.outing is :open_reef(run) {
      <hgroup>
        <p>"The Open Reef · {run.meals(game.round.hunt.eaten)} eaten"</p>
        <h1>{game.level.name}</h1>
      </hgroup>
    }
    <nav aria-label="Game">
      for command in commands.available key command.id {
        icon = icon_of(command.id) else continue
        <button
          class="icon ghost"
          aria-label={command.label}
          data-tip={command.label}
          data-tip-keys={command.keys.upper_ascii()}
          on.click={commands.run(command.id)}
        >
          <Icon name={icon}/>
        </button>
      }
    </nav>
  </header>
}
