// One go at a puzzle, with every turn kept so that undo can go all the way back.
import ./coat { Coat, Move }

pub data Turn { move: Move, before: Coat }

pub type Attempt { pub readonly coat: Coat, pub readonly turns: List<Turn> }
  // The turns are the true story of the coat: each was allowed, and led to the next.
  claim every index, turn in @turns {
    next = if index + 1 < @turns.size { @turns[index + 1].before } else { @coat }
    turn.before.allows(turn.move) and next == turn.before.after(turn.move)
  }

pub fn Attempt.new(start: Coat) -> Attempt {
  claim result.coat == start and result.turns.is_empty()

  Attempt { coat: start, turns: [] }
}

// Returns false if the coat doesn't allow the move.
pub fn Attempt.play(edit self, move: Move) -> Bool {
  claim result == (old @coat).allows(move)
  claim if result { @coat == (old @coat).after(move) } else { identical(self, old self) }
  claim if result { @turns == old @turns + [Turn { move, before: old @coat }] }

  if not @coat.allows(move) { return false }
  @turns.push(Turn { move, before: @coat })
  @coat = @coat.after(move)
  true
}

// Plays saved moves again. If the plan has changed since, it stops at the first that's refused.
pub fn replay(start: Coat, moves: [Move]) -> Attempt {
  var attempt = Attempt(start)
  for move in moves {
    if not attempt.play(move) { break }
  }

  attempt
}

// Goes back to how things stood after this many turns.
pub fn Attempt.rewind(edit self, turn_count: Size) {
  claim if turn_count < old @turns.size {
    @turns == old @turns[..turn_count] and @coat == old @turns[turn_count].before
  } else {
    identical(self, old self)
  }

  first_undone = @turns.get(turn_count) else return
  @coat = first_undone.before
  @turns.truncate(turn_count)
}

// A move leaves no trace once it's undone, however far back the rewind goes.
pub proof fn undo_is_exact(attempt: Attempt, move: Move, turn_count: Size) {
  require turn_count <= attempt.turns.size
  claim rewound(played(attempt, move), attempt.turns.size) == attempt
  claim rewound(played(attempt, move), turn_count) == rewound(attempt, turn_count)
}

fn played(take attempt: Attempt, move: Move) -> Attempt {
  _ = attempt.play(move)
  attempt
}

fn rewound(take attempt: Attempt, turn_count: Size) -> Attempt {
  attempt.rewind(turn_count)
  attempt
}
