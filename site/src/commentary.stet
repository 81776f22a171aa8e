// Puts the state of play into words.
import ./rules/coat { Coat }
import ./rules/grid { Cell }
import ./rules/puzzle { Puzzle }

pub fn why_refused(coat: Coat, cell: Cell) -> Text {
  match coat.marks[cell] {
    :drip => "That's too wet to plant on."
    :bare => "A patch is about to cover that cell."
    else => "Something has already grown there."
  }
}

pub fn situation(puzzle: Puzzle, coat: Coat, empty_spaces: Int) -> Text {
  match puzzle.judge(coat) {
    :hidden => return "A perfect match. Nothing here but signs!"
    :spotted => return "Spotted! The crosses show what gave her away. Undo, or start over."
    :unfinished => {}
  }

  match puzzle.flaws(coat).filter_map(cell => puzzle.flaw_at(coat, cell)).first() {
    some(:buried_tube) => "A patch has buried a tube. Undo, and try another place or time."
    some(:stray_seam) => "A seam has missed the tubes. Undo, and try another place or time."
    none if empty_spaces == 0 => "Every space has its dot. Let it grow!"
    none => "{empty_spaces.with_noun("space needs", "spaces need")} a dot. Plant one, or wait."
  }
}
