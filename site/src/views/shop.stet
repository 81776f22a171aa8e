// The controls that only the shop has.
import ../game

pub view HideSetup() {
  <fieldset class="setup" aria-label="Her hide" disabled={not game.can_set_up}>
    <label>
      <input
        type="checkbox"
        role="switch"
        checked={game.is_setting_drips}
        on.change={game.set_setting_drips(checked)}
      />
      "Set drips"
    </label>
    <label>
      <input
        type="checkbox"
        role="switch"
        checked={game.puzzle.uses_neck()}
        on.change={game.set_uses_neck(checked)}
      />
      "Use her neck"
    </label>
    if not game.can_set_up {
      <small>"Start over to change these."</small>
    } else if not game.history.undone.is_empty() {
      <small>"Changing a drip or her neck drops the faded turns."</small>
    }
  </fieldset>
}
