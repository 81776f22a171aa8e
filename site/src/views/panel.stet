// The controls, and how things stand.
import icons { Icon }
import ../game
import ../preview
import ../rules/attempt { moves_of }
import ../shop
import ./hat_rack { HatRack }
import ./report { Report }
import ./sharing { CopyLink }
import ./shop_controls { Hanging, HideSetup }

pub view Panel() {
  live brief = game.here.brief()

  <section class="panel" aria-label="Controls">
    <div class="brief">
      <p class="address">{@brief.address}</p>
      <h2>{@brief.title}</h2>
      <p class="tip">{@brief.tip}</p>
    </div>
    <Buttons/>
    if shop.is_open { <HideSetup/> }
    <Report/>
    if game.here is :made(sign) { <CopyLink sign={sign} key={game.here.id()}/> }
    <Timeline/>
    <HatRack/>
  </section>
}

view Buttons() {
  live can_grow = game.history.coat.is_growing()
  live is_untouched = game.history.turns.is_empty()

  // At a sign, the spaces say when there are dots enough. In the shop, the faded turns do.
  live has_its_dots = game.empty_spaces.is_empty() and not shop.has_dot_to_redo

  <div class="buttons">
    <WaitButton disabled={not game.allows(:wait)} on.press={game.play(:wait)}>
      <Icon name={icons.hourglass}/>"Wait"
    </WaitButton>
    <WaitButton
      class.primary={@can_grow and @has_its_dots and game.flaws.is_empty()}
      disabled={not @can_grow}
      on.press={game.let_it_grow()}
    >
      <Icon name={icons.fast_forward}/>"Let it grow"
    </WaitButton>
    <button disabled={@is_untouched} on.click={game.undo()}>
      <Icon name={icons.undo_2}/>"Undo"
    </button>
    <button
      class.primary={shop.has_dot_to_redo and game.can_redo}
      disabled={not game.can_redo}
      on.click={game.redo(1)}
    >
      <Icon name={icons.redo_2}/>"Redo"
    </button>
    <button disabled={@is_untouched} on.click={game.rewind(0)}>
      <Icon name={icons.rotate_ccw}/>"Start over"
    </button>
    if shop.is_open {
      <HangButton/>
    } else {
      <button disabled={game.verdict == :hidden} on.click={game.ask_for_hint()}>
        <Icon name={icons.lightbulb}/>"Hint"
      </button>
    }
  </div>
}

view HangButton() {
  var is_hanging = false

  <button class.primary={shop.can_hang} disabled={not shop.can_hang} on.click={@is_hanging = true}>
    <Icon name={icons.signpost}/>"Hang it"
  </button>
  if @is_hanging { <Hanging on.close={@is_hanging = false}/> }
}

// A button whose first step is a wait, which is previewed on tabbing to it or pointing at it.
view WaitButton(children: view(), on.press, ...button) {
  <button
    class="large"
    on.focus={preview.ask_for_wait(:keyboard)}
    on.blur={preview.stop_asking_for_wait(:keyboard)}
    on.pointermove={if not event.touch { preview.ask_for_wait(:mouse) }}
    on.pointerleave={if not event.touch { preview.stop_asking_for_wait(:mouse) }}
    on.click={if preview.confirm_wait(event) { on.press() }}
    ...
  >
    children()
  </button>
}

view Timeline() {
  live played = game.history.turns.size
  live moves = moves_of(game.history.turns) + game.history.undone

  if @moves.is_empty() { return }
  <div class="timeline">
    <small>
      "Press a turn to go back to just before it. Press a faded one to redo it. To move a dot, go back to just before it and plant it somewhere else."
    </small>
    <ol aria-label="Turns" tabindex="-1">
      for index, move in @moves key index {
        is_dot = move != :wait
        is_undone = index >= @played
        verb = if is_undone { "Redo through" } else { "Undo from" }
        <li class={if is_undone { "undone" } else { "played" }}>
          <button
            class="plain turn"
            class.planted={is_dot}
            disabled={is_undone and not game.can_redo}
            aria-label="{verb} turn {index + 1}, {if is_dot { "a dot" } else { "a wait" }}"
            on.click={if is_undone { game.redo(index + 1 - @played) } else { game.rewind(index) }}
          >
            "{index + 1}"
          </button>
        </li>
      }
    </ol>
  </div>
}
