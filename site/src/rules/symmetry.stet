// Growth favors no direction and no patch. Nothing here is built into the page.
part of coat

// A way to move a coat, such as a mirror, a turn or a slide. It says where each cell goes.
type Motion = List<Cell> where it.size == cell_count

spec fn moved_mark(mark: Mark, motion: Motion) -> Mark {
  if mark is :patch(dot) { :patch(motion[dot]) } else { mark }
}

spec fn moved_move(move: Move, motion: Motion) -> Move {
  if move is :plant(cell) { :plant(motion[cell]) } else { move }
}

// Whether the motion takes this coat's hide onto the other's, mark for mark, and keeps neighbors
// together, in whatever direction. `back` undoes it.
spec fn Coat.lands_on(self, other: Coat, motion: Motion, back: Motion) -> Bool {
  every cell in 0..cell_count {
    if @marks[cell] != :outside {
      other.marks[motion[cell]] == moved_mark(@marks[cell], motion)
        and back[motion[cell]] == cell
        and every near in neighbors(cell) {
          if near != cell and @marks[near] != :outside { neighbors(motion[cell]).has(motion[near]) }
        }
    }
  }
}

// Two coats, of which each is the other after a motion.
data Twins { a: Coat, b: Coat, motion: Motion, back: Motion }

spec fn Twins.are_alike(self) -> Bool {
  @a.lands_on(@b, @motion, @back) and @b.lands_on(@a, @back, @motion)
}

fn Twins.swapped(self) -> Twins { Twins { a: @b, b: @a, motion: @back, back: @motion } }

// Moving a coat and then playing a turn is the same as playing the turn and then moving the coat.
pub proof fn growth_is_fair(twins: Twins, move: Move, cell: Cell) {
  require twins.are_alike() and twins.a.marks[cell] != :outside
  require move == :wait or twins.a.allows(move)

  spec twin_move = moved_move(move, twins.motion)
  claim move == :wait or twins.b.allows(twin_move)
  claim twins.b.after(twin_move).marks[twins.motion[cell]]
    == moved_mark(twins.a.after(move).marks[cell], twins.motion)

  // Each question that the rule asks has the same answer on both coats.
  reach_is_kept(twins, cell)
  reach_is_kept(twins.swapped(), twins.motion[cell])
  ties_are_kept(twins, cell)
  ties_are_kept(twins.swapped(), twins.motion[cell])
  if twins.a.is_reached(cell) {
    meetings_are_kept(twins, move, cell)
    meetings_are_kept(twins.swapped(), twin_move, twins.motion[cell])
  }

  spec mark = moved_mark(twins.a.after(move).marks[cell], twins.motion)
  prove twins.b.becomes(twins.motion[cell], twin_move, mark)

  // The moved mark fits the rule, and only one mark does.
  growth_is_predictable(
    twins.b,
    twin_move,
    twins.motion[cell],
    mark,
    twins.b.after(twin_move).marks[twins.motion[cell]],
  )
}

proof fn reach_is_kept(twins: Twins, cell: Cell) {
  require twins.are_alike()
  claim if twins.a.is_reached(cell) { twins.b.is_reached(twins.motion[cell]) }
}

proof fn ties_are_kept(twins: Twins, cell: Cell) {
  require twins.are_alike() and twins.a.marks[cell] != :outside
  claim if twins.a.is_between_patches(cell) { twins.b.is_between_patches(twins.motion[cell]) }
}

proof fn meetings_are_kept(twins: Twins, move: Move, cell: Cell) {
  require twins.are_alike() and twins.a.is_reached(cell) and move != :plant(cell)
  require if move is :plant(dot) { twins.a.marks[dot] != :outside }

  spec is_kept = twins.b.is_head_on(twins.motion[cell], moved_move(move, twins.motion))
  claim if twins.a.is_head_on(cell, move) { is_kept }

  prove every beyond in neighbors(cell) {
    every near in neighbors(cell) {
      every far in neighbors(beyond) {
        if twins.a.marks[beyond] == :bare
            and not twins.a.is_between_patches(beyond)
            and are_rivals(twins.a.marks[near], twins.a.marks[far]) {
          is_kept
        }
      }
    }
  } by {
    ties_are_kept(twins.swapped(), twins.motion[beyond])
    prove neighbors(twins.motion[cell]).has(twins.motion[beyond])
    prove neighbors(twins.motion[cell]).has(twins.motion[near])
    prove neighbors(twins.motion[beyond]).has(twins.motion[far])
    prove are_rivals(twins.b.marks[twins.motion[near]], twins.b.marks[twins.motion[far]])
  }
}
