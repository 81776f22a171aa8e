// Where she is and the turns that she has taken there, and the only ways to change them.
import ./commentary
import ./preview
import ./progress
import ./rules/attempt { Attempt, moves_of, resume }
import ./rules/coat { Coat, Move }
import ./rules/grid { Cell }
import ./rules/puzzle { Flaw, Verdict }
import ./rules/solver { Advice, advise }
import ./rules/survey { Survey, plantings_of }
import ./shop
import ./signs/made { MadeSign }
import ./signs/place { Place }
import ./sound { Cue }
import ./turns { Turns, no_turns }
import ./your_street

// A dot that had no room, whether it was pressed or was to be redone.
type Refusal = pressed(cell: Cell) | undone(cell: Cell)

const growth_interval = 260ms

pub var here = progress.first_place()
pub var history = saved_history(@here)

// These two last only for the present turn.
pub var hint: Advice? = none
var refused: Refusal? = none

pub live puzzle = @here.puzzle()
pub live survey = Survey(@puzzle)
pub live dots = plantings_of(@history)
pub live empty_spaces = @survey.empty_spaces(@dots)
pub live tubes_lit = @puzzle.tubes.count(cell => @history.coat.marks[cell] == :seam)

// Every judgment is made against this, so without it a coat has no flaws and is never finished.
live goal = if @here.is_judged() { @puzzle } else { none }
pub live flaws: List<Cell> = @goal?.flaws(@history.coat) else []
pub live verdict: Verdict = @goal?.judge(@history.coat) else :unfinished
pub live is_out_of_dots = @here.dot_limit() is some(limit) and @dots.size >= limit

// A moved dot can end the game, or cover the coat, with turns still undone.
pub live can_redo = not @history.undone.is_empty() and allows(:wait)

// Why a dot was just refused, or else the hint that was just asked for.
pub live notice: Text? = match @refused {
  some(:pressed(cell)) if @history.coat.allows(:plant(cell)) => commentary.out_of_dots
  some(:pressed(cell)) => commentary.why_refused(@history.coat, cell)
  some(:undone(cell)) => commentary.why_not_redone(@history.coat, cell, @history.turns.size + 1)
  none => @hint.map(advice => commentary.advice_text(advice))
}

pub fn flaw_at(coat: Coat, cell: Cell) -> Flaw? { @goal?.flaw_at(coat, cell) }

pub fn allows(move: Move) -> Bool {
  @verdict == :unfinished and @history.coat.allows(move) and (move == :wait or not @is_out_of_dots)
}

pub fn play(move: Move) {
  let_it_grow.stop()
  take_turn(move)
}

// Waits turn after turn, but stops at the first flaw so that the player can see what went wrong.
pub action let_it_grow() {
  skip if running

  was_flawless = @flaws.is_empty()
  while @history.coat.is_growing() {
    take_turn(:wait)
    if was_flawless and not @flaws.is_empty() { return }
    await sleep(growth_interval)
  }
}

fn take_turn(move: Move) {
  if @verdict != :unfinished { return }
  (flaws_before, lit_before) = (@flaws.size, @tubes_lit)
  if not allows(move) or not @history.play(move) {
    if move is :plant(cell) { @refused = :pressed(cell) }
    return
  }

  finish_turn(move, flaws_before, lit_before)
}

// Plays this many of the undone turns again, if there are that many, or as far as they'll go.
pub fn redo(count: Size) {
  if count > @history.undone.size { return }
  let_it_grow.stop()
  (turns_before, flaws_before, lit_before) = (@history.turns.size, @flaws.size, @tubes_lit)
  @history.redo(count, @goal)
  redone = moves_of(@history.turns[turns_before..])
  if redone.last() is some(move) { finish_turn(move, flaws_before, lit_before) }
  if redone.size < count and @can_redo and @history.undone.first() is some(:plant(cell)) {
    @refused = :undone(cell)
  }
}

fn finish_turn(move: Move, flaws_before: Int, lit_before: Int) {
  shop.stop_setting_drips()
  clear_notices()
  if @verdict == :hidden and @here is :town(sign) { progress.record_pass(sign) }
  if @verdict == :hidden and @here is :made(sign) { your_street.record_win(sign) }
  save_history()
  sound.play(cue_for(@verdict, @flaws.size > flaws_before, move, @tubes_lit > lit_before))
}

table cue_for(outcome: Verdict, made_flaw: Bool, move: Move, lit_tube: Bool) -> Cue {
  :hidden  | _    | _         | _    => :hidden
  :spotted | _    | _         | _    => :spotted
  _        | true | _         | _    => :flawed
  _        | _    | :plant(_) | _    => :planted
  _        | _    | _         | true => :lit
  _        | _    | _         | _    => :grew
}

pub fn rewind(turn_count: Size) {
  let_it_grow.stop()
  clear_notices()

  // With nothing to undo, a save could only erase what another tab has played.
  if turn_count >= @history.turns.size { return }
  @history.rewind(turn_count)
  save_history()
}

pub fn undo() { rewind(max(@history.turns.size - 1, 0)) }

pub fn ask_for_hint() {
  if @goal is none { return }
  clear_notices()
  let_it_grow.stop()
  if @verdict != :hidden { @hint = advise(@survey, @history) }
}

pub fn open(place: Place) {
  let_it_grow.stop()
  @here = place
  @history = saved_history(place)
  shop.stop_setting_drips()
  preview.aim_at(none)
  clear_notices()
}

// Moves to a place's bare coat, and saves that over whatever turns it had.
pub fn begin_afresh(place: Place) {
  @here = place
  @history = Attempt(@puzzle.start)
  clear_notices()
  save_history()
}

pub fn add_and_open(sign: MadeSign) { open(:made(your_street.add(sign))) }

pub fn remove(sign: MadeSign) {
  your_street.remove(sign)
  if @here == :made(sign) { open(progress.first_place()) }
}

fn saved_history(place: Place) -> Attempt {
  saved = progress.saved_turns(place)
  resume(place.puzzle().start, saved.moves, saved.undone)
}

// A win is kept as a hat or a mark, and leaves its sign bare for another go.
fn save_history() {
  if @verdict == :hidden { return progress.save_turns(@here, no_turns) }
  progress.save_turns(@here, Turns { moves: moves_of(@history.turns), undone: @history.undone })
}

pub fn clear_notices() {
  @hint = none
  @refused = none
}
