// A string of cells in series.
import ./cell { Cell }

const max_cells = 255  // The protocol numbers the cells with one byte.

pub type CellCount = Int where 1 <= it <= max_cells
pub type Cells = List<Cell> where 1 <= it.size <= max_cells

pub type Pack { pub readonly cells: Cells }

pub fn Pack.new(take cells: Cells) -> Pack { Pack { cells } }
