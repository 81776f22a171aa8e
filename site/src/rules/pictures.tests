// Lets tests write a coat as rows of text.
import ./coat { Coat, Move }
import ./grid { Cell, cell_at }

pub fn at(x: Int, y: Int) -> Cell { cell_at(x, y) else panic("off the grid") }

pub fn plant(x: Int, y: Int) -> Move { :plant(at(x, y)) }

// Patches are lettered in the reading order of their dots.
pub fn picture(coat: Coat) -> List<Text> {
  dots = grid.cells.filter(cell => coat.marks[cell] == :patch(cell))
  rows = coat.marks.chunks(grid.columns).map(marks => {
    marks
      .map(mark => match mark {
        :outside => ""
        :bare => "."
        :drip => "~"
        :seam => "#"
        :patch(dot) => ["a", "b", "c", "d"][dots.find(dot) else panic("a patch has no dot")]
      })
      .join("")
  })

  rows.filter(row => not row.is_empty())
}
