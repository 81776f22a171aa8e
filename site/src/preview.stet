// The step that's being previewed, and what aiming and pressing do to it.
import ./game
import ./progress
import ./rules/chalk { chalk_marks }
import ./rules/coat { Move }
import ./rules/grid { Cell, Direction }
import ./shop

pub type Step = wait | dot(cell: Cell) | drip(cell: Cell)

pub type Device = keyboard | mouse

const first_aim = grid.cell_at(3, 4)

// The cell that the player is pointing at. It keeps its place while a wait is asked for.
pub var aim: Cell? = none

// A device asks for a wait's preview by turning to Wait or Let it grow. That lasts until it leaves
// the button, or until any device uses the board.
var asking_for_wait = Set<Device>()
live is_wait_asked_for = not @asking_for_wait.is_empty()

// A tap gives the board the focus before its click comes, so this is noted as the finger lifts.
var was_wait_asked_for = false

pub live step: Step = match @aim {
  _ if @is_wait_asked_for => :wait
  some(cell) if shop.is_setting_drips => :drip(cell)
  some(cell) if game.allows(:plant(cell)) => :dot(cell)
  else => :wait
}

// Nothing is growing while drips are set, so a wait shows the coat as it is.
live next_move: Move = if @step is :dot(cell) { :plant(cell) } else { :wait }
pub live next_coat = game.history.coat.after(@next_move)

// The counting takes each patch to stay in its own space, so it stops once there's a flaw.
pub live chalked = if progress.shows_chalk and game.flaws.is_empty() {
  chalk_marks(game.survey, game.history, @next_move)
} else {
  Map()
}

pub fn aim_at(cell: Cell?) { @aim = cell }

pub fn aim_away_from(cell: Cell) {
  if @aim == cell { @aim = none }
}

pub fn ask_for_wait(device: Device) { _ = @asking_for_wait.add(device) }

pub fn stop_asking_for_wait(device: Device) { _ = @asking_for_wait.swap_remove(device) }

pub fn return_to_board() {
  if @is_wait_asked_for { @asking_for_wait.clear() }
}

pub fn point_at(cell: Cell) {
  @aim = cell
  return_to_board()
}

pub fn nudge_aim(direction: Direction) {
  return_to_board()
  from = @aim else return aim_at(first_aim)
  to = grid.step(from, direction)
  if game.history.coat.marks[to] != :outside { @aim = to }
}

// A dot that isn't being previewed is shown first, and planted by the next press.
pub fn press_key_on_board() {
  if @aim is some(cell) and not @is_wait_asked_for { return press(cell) }
  @aim = @aim else first_aim
  return_to_board()
}

pub fn lift_finger() { @was_wait_asked_for = @is_wait_asked_for }

// A finger can't hover, so its first tap shows the preview and its second plants the dot.
pub fn click_on(cell: Cell, event: PointerEvent) {
  is_aiming = event.touch and (@aim != cell or @was_wait_asked_for)
  point_at(cell)
  if not is_aiming { press(cell) }
}

fn press(cell: Cell) {
  if shop.is_setting_drips { shop.toggle_drip(cell) } else { game.play(:plant(cell)) }
}

// A press of Wait or Let it grow. Returns false if it only brings the wait's preview back.
pub fn confirm_wait(event: PointerEvent) -> Bool {
  // A tap leaves the focus there, but the finger has gone, so the aimed dot stays in the preview.
  if event.touch { return_to_board() }

  // The board may have taken the preview since the focus came there, so a key first takes it back.
  is_key = event.click_count == 0 and not event.touch
  if is_key and @step != :wait {
    ask_for_wait(:keyboard)
    return false
  }

  true
}
