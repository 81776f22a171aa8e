// A game as it's saved, wherever it was played.
import json { Json }
import ./rules/coat { Move }

// The moves that were played, and those that were undone.
pub data Turns { moves: List<Move>, undone: List<Move> }
Turns is Json { is_saved = true }

pub const no_turns = Turns { moves: [], undone: [] }
