// Made signs for other tests to play.
import random
import ../rules/attempt { moves_of }
import ../rules/coat { Move }
import ../rules/grid { Cell }
import ../rules/hide { Hide }
import ../rules/pictures { at, plant }
import ../rules/playing { grow_out }
import ./made { MadeSign, hang }

pub const dry_flank = Hide(false, [])

pub fn grown_sign(name: Str, hide: Hide, moves: [Move]) -> MadeSign {
  grown = grow_out(hide.bare_coat(), moves)
  hang(name, :green, hide, moves_of(grown.turns)) else panic("it can't be hung")
}

pub fn pole() -> MadeSign { grown_sign("Pole", dry_flank, [plant(1, 4), plant(6, 4)]) }

// The same sign in pink, as a link holds it.
pub const pole_code = "0100000400506f6c658388c3c3c3c3c3c3c3c3c3"

// Where its tubes are.
pub const column_five = List.filled_by(9, y => (4, Int(y)))

pub fn thick_pole() -> MadeSign { grown_sign("Thick", dry_flank, [plant(2, 4), plant(10, 4)]) }

pub fn scarf() -> MadeSign {
  grown_sign("Scarf", Hide(true, [at(9, -3)]), [plant(9, -1), plant(11, -5)])
}

// These leave two cells walled in.
pub fn walling_in() -> List<Move> {
  dots = [plant(6, 1), plant(11, 3), plant(9, 1), plant(4, 6)]
  moves_of(grow_out(dry_flank.bare_coat(), dots).turns)
}

// These cover her with one patch, and so leave no seam.
pub fn lone_patch() -> List<Move> {
  moves_of(grow_out(dry_flank.bare_coat(), [plant(6, 4)]).turns)
}

pub fn pocket() -> MadeSign {
  grown_sign("Pocket", dry_flank, walling_in() + [plant(11, 0)])
}

pub const eight_dots = [(1, 0), (11, 0), (1, 8), (11, 8), (6, 0), (6, 8), (4, 4), (8, 4)]

pub fn quilt() -> MadeSign {
  grown_sign("Quilt", dry_flank, eight_dots.map(((x, y)) => plant(x, y)))
}

// These cover her, but with a dot too many.
pub fn nine_patches() -> List<Move> {
  dots = eight_dots.map(((x, y)) => plant(x, y)) + [plant(6, 3)]
  moves_of(grow_out(dry_flank.bare_coat(), dots).turns)
}

// Some of these are very wet, and some have their dots in a huddle, which walls cells in.
pub fn random_sign(seed: Int, most_dots: Int) -> MadeSign {
  var rng = random.new(seed)
  loop {
    drips = List.filled_by([0, 0, 12, 60, 250][rng.below(5)], _ => Cell(rng.below(grid.cell_count)))
    hide = Hide(rng.below(2) == 0, drips)
    (center, reach) = (Cell(rng.below(grid.cell_count)), [3, 5, 30][rng.below(3)])
    var coat = hide.bare_coat(), moves = List<Move>(), dots_left = 2 + rng.below(most_dots - 1)
    loop {
      free = grid.cells.filter(cell => {
        coat.allows(:plant(cell)) and (distance(cell, center) <= reach or not coat.is_growing())
      })

      if free.is_empty() and not coat.is_growing() { break }
      waits = free.is_empty() or (coat.is_growing() and (dots_left <= 0 or rng.below(5) == 0))
      move: Move = if waits { :wait } else { :plant(free[rng.below(free.size)]) }
      if not waits { dots_left -= 1 }
      coat = coat.after(move)
      moves.push(move)
    }

    if made.dot_count(moves) > most_dots { continue }
    if hang("Random", :blue, hide, moves) is some(sign) { return sign }
  }
}

fn distance(a: Cell, b: Cell) -> Int {
  (grid.column(a) - grid.column(b)).abs() + (grid.row(a) - grid.row(b)).abs()
}
