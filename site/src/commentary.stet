// Puts the state of play into words.
import ./rules/chalk { Chalk }
import ./rules/coat { Coat }
import ./rules/grid { Cell }
import ./rules/puzzle { Puzzle }
import ./rules/solver { Advice }
import ./signs/made

pub const setting_drips =
  "Press a cell to set a drip, or to clear one. Then turn off Set drips to plant."

pub const out_of_dots = "A sign can have only eight dots."

pub fn why_refused(coat: Coat, cell: Cell) -> Text {
  match coat.marks[cell] {
    :drip => "That's too wet to plant on."
    :bare => "A patch is about to cover that cell."
    else => "Something has already grown there."
  }
}

pub fn why_not_redone(coat: Coat, cell: Cell, turn: Int) -> Text {
  "Turn {turn}'s dot can't be redone at {place_name(cell)}. {why_refused(coat, cell)} Plant it somewhere else, or undo."
}

pub fn situation(puzzle: Puzzle, coat: Coat, empty_spaces: Int) -> Text {
  match puzzle.judge(coat) {
    :hidden => return "A perfect match. Nothing here but signs!"
    :spotted => return "Spotted! The marks show what gave her away. Undo, or start over."
    :unfinished => {}
  }

  match puzzle.flaws(coat).filter_map(cell => puzzle.flaw_at(coat, cell)).first() {
    some(:buried_tube) => "A patch has buried a tube. Undo, and try another place or time."
    some(:stray_seam) => "A seam has missed the tubes. Undo, and try another place or time."
    none if empty_spaces == 0 => "Every space has its dot. Let it grow, and see."
    none => "{empty_spaces.with_noun("space needs", "spaces need")} a dot. Plant one, or wait."
  }
}

// Says whether the shop's coat can be hung, or else why not.
pub fn shop_situation(coat: Coat, is_out_of_dots: Bool) -> Text {
  is_walled_in = coat.marks.has(:seam) and not coat.is_growing()
  can_plant = not is_out_of_dots and coat.marks.has(:bare)
  match made.obstacle(coat) {
    none => "Every cell is covered, and it's ready to hang."
    some(:no_seam) => "There's no seam, so it can't be hung. Go back, and plant another dot."
    _ if not is_walled_in => "It can't be hung until every cell is covered."
    _ if can_plant => "It can't be hung while any cell is walled in and bare. Plant there, or undo."
    else => "It can't be hung while any cell is walled in, and no dot can go there. Undo."
  }
}

pub fn advice_text(advice: Advice) -> Text {
  match advice {
    :play(:wait) => "So far, so good. Wait a turn."
    :play(:plant(cell)) => "Plant a dot in the green ring, at {place_name(cell)}."
    :rewind(turn_count) => "She can't see a way from here. Go back to before turn {turn_count + 1}."
  }
}

// The flank's rows are counted down from her back, and the neck's up from her shoulders.
pub fn place_name(cell: Cell) -> Text {
  row = grid.row(cell)
  "column {grid.column(cell) + 1}, {if row < 0 { "neck row {-row}" } else { "row {row + 1}" }}"
}

// Sums up how the aimed dot's patch would meet the others, if it would meet any. The dot's own
// space counts as one of the empty ones.
pub fn timing_text(marks: [Chalk], empty_spaces: Int) -> Text? {
  meetings = marks.filter(mark => mark is not :turns_left(_))
  first = try meetings.first()
  if meetings.any(mark => mark != first) { return "A dot here would be out of line." }
  match first {
    :early(turns) => "A dot here would be {turns.with_noun("turn", "turns")} early."
    :late(turns) => "A dot here would be {turns.with_noun("turn", "turns")} late."
    _ if empty_spaces > 1 => "A dot here would be on time so far."
    else => "A dot here would be right on time."
  }
}

// Describes a cell to someone who can't see it.
pub fn cell_text(puzzle: Puzzle, coat: Coat, cell: Cell) -> Text {
  contents = match coat.marks[cell] {
    :patch(_) => "patch"
    :seam => "seam"
    :drip => "drip"
    else => if coat.is_reached(cell) { "about to be covered" } else { "bare" }
  }

  "{place_name(cell)}: {contents}{if puzzle.tubes.has(cell) { ", on a tube" } else { "" }}"
}
