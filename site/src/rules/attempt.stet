// One go at a puzzle, with every turn kept so that undo and redo can go all the way.
import ./coat { Coat, Move }
import ./grid { Cell }
import ./puzzle { Puzzle }

pub data Turn { move: Move, before: Coat }

pub fn moves_of(turns: [Turn]) -> List<Move> { turns.map(turn => turn.move) }

pub fn Turn.is_idle(self) -> Bool { @before.idles(@move) }

pub type Attempt {
  pub readonly coat: Coat,
  pub readonly turns: List<Turn>,
  // The moves of the turns that come after those, with the next one first. The coat may refuse one.
  pub readonly undone: List<Move>,
}
  // The turns are the true story of the coat: each was allowed, and led to the next.
  claim every index, turn in @turns {
    next = if index + 1 < @turns.size { @turns[index + 1].before } else { @coat }
    turn.before.allows(turn.move) and next == turn.before.after(turn.move)
  }

pub fn Attempt.new(start: Coat) -> Attempt {
  claim result.coat == start and result.turns.is_empty() and result.undone.is_empty()

  Attempt { coat: start, turns: [], undone: [] }
}

// Returns false if the coat doesn't allow the move.
pub fn Attempt.play(edit self, move: Move) -> Bool {
  claim result == (old @coat).allows(move)
  claim if result { @coat == (old @coat).after(move) } else { identical(self, old self) }
  claim if result { @turns == old @turns + [Turn { move, before: old @coat }] }

  // A wait takes the place of an undone wait, and any dot that of an undone dot. Otherwise they're
  // all dropped.
  spec takes_its_place = old @undone.size > 0 and (old @undone[0] == :wait) == (move == :wait)
  claim if result and takes_its_place { @undone == old @undone[1..] }
  claim if result and not takes_its_place { @undone.is_empty() }

  if not @coat.allows(move) { return false }
  match (@undone.first(), move) {
    (some(:wait), :wait) | (some(:plant(_)), :plant(_)) => _ = @undone.remove(0)
    else => @undone.clear()
  }

  @turns.push(Turn { move, before: @coat })
  @coat = @coat.after(move)
  true
}

// Plays saved moves again. If the plan has changed since, it stops at the first that's refused.
pub fn replay(start: Coat, moves: [Move]) -> Attempt {
  claim moves.starts_with(moves_of(result.turns)) and result.undone.is_empty()

  var attempt = Attempt(start)
  for index, move in moves {
    invariant moves_of(attempt.turns) == moves[..index] and attempt.undone.is_empty()

    if not attempt.play(move) { break }
  }

  attempt
}

// Picks up a saved game. An undone dot is kept even if this coat has no room for it, but the undone
// turns stop at one that no coat here could take.
pub fn resume(start: Coat, moves: [Move], undone: [Move]) -> Attempt {
  // An undone move keeps its turn, or else is left out along with all that follow it.
  claim result.undone.is_empty() or moves_of(result.turns) == moves
  claim undone.starts_with(result.undone)
  claim if moves_of(result.turns) == moves and undone.all(move => start.allows(move)) {
    result.undone == undone
  }

  var attempt = replay(start, moves)
  if attempt.turns.size < moves.size { return attempt }
  attempt.undone = undone[..undone.find_where(move => not start.allows(move)) else undone.size]
  attempt
}

// Goes back to how things stood after this many turns.
pub fn Attempt.rewind(edit self, turn_count: Size) {
  claim if turn_count < old @turns.size {
    @turns == old @turns[..turn_count]
      and @coat == old @turns[turn_count].before
      and @undone == moves_of(old @turns[turn_count..]) + old @undone
  } else {
    identical(self, old self)
  }

  first_undone = @turns.get(turn_count) else return
  @coat = first_undone.before
  @undone.replace_range(0, 0, moves_of(@turns.split_off(turn_count)))
}

// Plays this many of the undone turns again. It stops short at one that the coat refuses, or once
// she's hidden or spotted at the goal. The shop has no goal.
pub fn Attempt.redo(edit self, count: Size, goal: Puzzle?) {
  require count <= @undone.size
  spec from = old @turns.size
  spec waiting = old @undone
  claim from <= @turns.size <= from + count and @undone == waiting[@turns.size - from..]
  claim @turns[..from] == old @turns and @coat_after(from) == old @coat

  // Each is played on its own turn and in its own cell, and none after the end of the game.
  claim every index in from..@turns.size {
    @turns[index].move == waiting[index - from] and not is_over(@turns[index].before, goal)
  }

  claim @turns.size == from + count or is_over(@coat, goal) or not @coat.allows(@undone[0])

  for step in 0..count {
    invariant @turns.size == from + step and @undone == waiting[step..]

    if is_over(@coat, goal) or not @play(@undone[0]) { return }
  }
}

spec fn Attempt.coat_after(self, turn_count: Int) -> Coat {
  if 0 <= turn_count < @turns.size { @turns[turn_count].before } else { @coat }
}

fn is_over(coat: Coat, goal: Puzzle?) -> Bool {
  claim result == (goal is some(puzzle) and puzzle.judge(coat) is :hidden | :spotted)

  goal is some(puzzle) and puzzle.judge(coat) != :unfinished
}

// Once a move is undone, the coat and the played turns have no trace of it, however far back the
// rewind goes.
pub proof fn undo_is_exact(attempt: Attempt, move: Move, turn_count: Size) {
  require turn_count <= attempt.turns.size
  claim stand_alike(rewound(played(attempt, move), attempt.turns.size), attempt)
  claim stand_alike(rewound(played(attempt, move), turn_count), rewound(attempt, turn_count))
}

// Going back loses nothing: a redo brings back the coat that was there, and all the other turns.
pub proof fn redo_is_exact(attempt: Attempt, turn_count: Size, count: Size, goal: Puzzle?) {
  require turn_count + count <= attempt.turns.size
  require every turn in attempt.turns { not is_over(turn.before, goal) }
  claim redone(rewound(attempt, turn_count), count, goal) == rewound(attempt, turn_count + count)

  spec again = redone(rewound(attempt, turn_count), count, goal)
  same_moves_grow_the_same_coats(again, attempt, turn_count, again.turns.size)
}

proof fn same_moves_grow_the_same_coats(a: Attempt, b: Attempt, from: Int, to: Int) {
  require 0 <= from <= to <= min(a.turns.size, b.turns.size)
    and a.coat_after(from) == b.coat_after(from)
  require every index in from..to { a.turns[index].move == b.turns[index].move }
  claim a.coat_after(to) == b.coat_after(to)
    and every index in from..to { a.turns[index] == b.turns[index] }

  if from < to { same_moves_grow_the_same_coats(a, b, from, to - 1) }
}

// Moving a dot changes that one turn of the timeline, and none before it or after it.
pub proof fn moving_changes_one_turn(attempt: Attempt, cell: Cell) {
  require attempt.undone.first() is some(:plant(_)) and attempt.coat.allows(:plant(cell))

  spec moved = played(attempt, :plant(cell))
  spec turn = attempt.turns.size
  claim moved.turns[..turn] == attempt.turns and timeline(moved).size == timeline(attempt).size
  claim every index, move in timeline(moved) {
    move == if index == turn { :plant(cell) } else { timeline(attempt)[index] }
  }
}

// However far a redo gets, no dot is lost, or comes to another turn or another cell.
pub proof fn redo_keeps_the_timeline(attempt: Attempt, count: Size, goal: Puzzle?) {
  require count <= attempt.undone.size
  claim timeline(redone(attempt, count, goal)) == timeline(attempt)
}

spec fn timeline(attempt: Attempt) -> [Move] {
  attempt.turns.map(turn => turn.move) + attempt.undone
}

pub proof fn the_same_move_is_a_redo(attempt: Attempt, goal: Puzzle?) {
  require not attempt.undone.is_empty() and not is_over(attempt.coat, goal)
  claim played(attempt, attempt.undone[0]) == redone(attempt, 1, goal)
}

spec fn stand_alike(a: Attempt, b: Attempt) -> Bool { a.coat == b.coat and a.turns == b.turns }

fn played(take attempt: Attempt, move: Move) -> Attempt {
  _ = attempt.play(move)
  attempt
}

fn rewound(take attempt: Attempt, turn_count: Size) -> Attempt {
  attempt.rewind(turn_count)
  attempt
}

fn redone(take attempt: Attempt, count: Size, goal: Puzzle?) -> Attempt {
  require count <= attempt.undone.size

  attempt.redo(count, goal)
  attempt
}
