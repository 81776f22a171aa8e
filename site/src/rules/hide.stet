// The part of her that a made sign covers, and where it's wet.
import ./coat { Coat }
import ./grid { Cell, column, row }

pub type Hide { pub readonly uses_neck: Bool, pub readonly drips: List<Cell> }
  claim @drips == cells_of(@uses_neck).filter(cell => @drips.has(cell))

// The drips are put in order, and any that would be off her are left out.
pub fn Hide.new(uses_neck: Bool, drips: [Cell]) -> Hide {
  Hide { uses_neck, drips: cells_of(uses_neck).filter(cell => drips.has(cell)) }
}

pub fn Hide.bare_coat(self) -> Coat { Coat(cells_of(@uses_neck), @drips) }

pub fn Hide.with_drip_toggled(self, cell: Cell) -> Hide {
  others = @drips.filter(drip => drip != cell)
  Hide(@uses_neck, if @drips.has(cell) { others } else { others + [cell] })
}

// Her flank's corners are rounded off, except for the one that her neck rises from.
fn cells_of(uses_neck: Bool) -> List<Cell> {
  grid.cells.filter(cell => {
    is_corner = [0, grid.columns - 1].has(column(cell)) and [0, grid.flank_rows - 1].has(row(cell))
    (row(cell) >= 0 and not is_corner) or (uses_neck and grid.is_on_neck(grid.step(cell, :up)))
  })
}
