// The controls that only the shop has.
import widgets/dialog
import ../art/tubing { Gas }
import ../game
import ../shop

pub view HideSetup() {
  <fieldset class="setup" aria-label="Her hide" disabled={not shop.can_set_up}>
    <label>
      <input
        type="checkbox"
        role="switch"
        checked={shop.is_setting_drips}
        on.change={shop.set_setting_drips(checked)}
      />
      "Set drips"
    </label>
    <label>
      <input
        type="checkbox"
        role="switch"
        checked={game.puzzle.uses_neck()}
        on.change={shop.set_uses_neck(checked)}
      />
      "Use her neck"
    </label>
    if not shop.can_set_up {
      <small>"Start over to change these."</small>
    } else if not game.history.undone.is_empty() {
      <small>"Changing a drip or her neck drops the faded turns."</small>
    }
  </fieldset>
}

pub view Hanging(on.close) {
  var name = ""
  var gas = Gas.pink
  var is_refused = false

  fn submit() {
    if shop.hang(@name, @gas) { on.close() } else { @is_refused = true }
  }

  <dialog.Dialog class="hanging" aria-label="Hang your sign" on.close={on.close()}>
    <h2>"Hang your sign"</h2>
    <form on.submit={submit()}>
      <label>
        "Name"
        <input
          autofocus
          autocomplete="off"
          spellcheck="false"
          aria-describedby="name-rule"
          aria-invalid={if @is_refused { "true" }}
          value={edit @name}
          on.input={@is_refused = false}
        />
      </label>
      <small id="name-rule" class.danger={@is_refused} aria-live="polite">
        "{if @is_refused { "That name won't do. " } else { "" }}Use one to eight letters, A to Z, with no spaces."
      </small>
      <fieldset class="gases">
        <legend>"Tube color"</legend>
        for choice in Gas.all {
          <label style.color={choice.color}>
            <input type="radio" name="gas" checked={@gas == choice} on.change={@gas = choice}/>
            {choice.name}
          </label>
        }
      </fieldset>
      <footer>
        <button type="button" class="ghost" on.click={on.close()}>"Cancel"</button>
        <button class="primary">"Hang the sign"</button>
      </footer>
    </form>
  </dialog.Dialog>
}
