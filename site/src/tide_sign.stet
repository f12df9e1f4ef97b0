// The sign that says which way the tide is running, with a bar that runs down to its turn.
import icons { Icon }
import ./game
import ./rules/tide { ticks_between_turns, ticks_to_turn }

pub view TideSign() {
  if game.round.hunt.tide() is some(tide) {
    <p id="tide" class="tide-{tide.name}">
      <Icon name={icons.chevrons_right}/>
      {tide.name}
      <progress
        aria-label="Time until the tide turns"
        max={ticks_between_turns}
        value={ticks_to_turn(game.round.hunt.tide_time)}
      ></progress>
    </p>
  }
}
