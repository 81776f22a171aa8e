import ../rules/coat { Coat }
import ../rules/grid { Cell }
import ./outline { mark_at }
import ./point { Offset }

// The corners of a square between four cells' centers, from its top left.
const clockwise = [Offset(0, 0), Offset(1, 0), Offset(1, 1), Offset(0, 1)]

// Fills the gaps between a patch's cells, and runs it right up to its seams and to her outline.
pub fn patch_filling(coat: Coat, dot: Cell) -> Text {
  var path = ""
  for top in -grid.neck_rows - 1..grid.flank_rows {
    for left in -1..grid.columns {
      if not clockwise.any(it => mark_at(coat, left + it.dx, top + it.dy) == :patch(dot)) {
        continue
      }

      filled = clockwise.filter(it => {
        mark = mark_at(coat, left + it.dx, top + it.dy)
        mark == :patch(dot) or mark is :seam | :outside
      })

      if filled.size < 3 { continue }
      path.add("M{filled.map(it => "{left + it.dx} {top + it.dy}").join("L")}Z")
    }
  }

  path
}
