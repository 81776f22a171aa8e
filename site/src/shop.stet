// What can be done only in the shop: setting up her hide, and hanging a coat as a sign. Its turns
// are taken in game.stet, like any others.
import ./art/tubing { Gas }
import ./commentary
import ./game
import ./preview
import ./rules/attempt { moves_of }
import ./rules/grid { Cell }
import ./rules/hide { Hide }
import ./signs/made

// Whether a press on the board sets or clears a drip, in place of planting a dot.
pub var is_setting_drips = false

pub live is_open = game.here is :shop(_)
pub live can_set_up = @is_open and game.history.turns.is_empty()
pub live can_hang = made.obstacle(game.history.coat) is none
pub live has_dot_to_redo = @is_open and made.dot_count(game.history.undone) > 0

pub live situation = if @is_setting_drips {
  commentary.setting_drips
} else {
  commentary.shop_situation(game.history.coat, game.is_out_of_dots)
}

pub fn set_setting_drips(is_on: Bool) {
  @is_setting_drips = is_on and @can_set_up
  game.clear_notices()
}

pub fn stop_setting_drips() { @is_setting_drips = false }

pub fn toggle_drip(cell: Cell) {
  if game.here is :shop(hide) { set_up(hide.with_drip_toggled(cell)) }
}

pub fn set_uses_neck(uses_neck: Bool) {
  :shop(hide) = game.here else return
  set_up(Hide(uses_neck, hide.drips))
  preview.aim_at(none)
}

fn set_up(hide: Hide) {
  if @can_set_up { game.begin_afresh(:shop(hide)) }
}

// Makes a sign of the shop's coat. Returns false if the coat or the name won't do.
pub fn hang(name: Str, gas: Gas) -> Bool {
  :shop(hide) = game.here else return false
  moves = moves_of(game.history.turns.filter(turn => not turn.is_idle()))
  sign = made.hang(name, gas, hide, moves) else return false
  game.add_and_open(sign)
  true
}
