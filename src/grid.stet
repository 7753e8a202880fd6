// Square cells over the chart. There are about as many on any chart, so a search of a large one
// takes no longer, and is coarser.
import ./geometry { Bounds, Point }

// On a harbor of 3 by 3 km, that's cells of about 20 m.
pub const usual_cells = 24_000

// `side` is in centimeters.
pub data Grid { side: Int, columns: Int, rows: Int }

// A cell may be off the chart.
pub data Cell { column: Int, row: Int }

pub fn Grid.over(chart: Bounds, cells: Int = usual_cells) -> Grid {
  Grid.with_side(chart, (chart.high.x * chart.high.y / cells).isqrt() + 1)
}

pub fn Grid.with_side(chart: Bounds, side: Int) -> Grid {
  Grid { side, columns: chart.high.x / side + 1, rows: chart.high.y / side + 1 }
}

pub fn Grid.cell_at(self, point: Point) -> Cell {
  Cell { column: point.x.floor_div(@side), row: point.y.floor_div(@side) }
}

pub fn Grid.center(self, cell: Cell) -> Point {
  Point { x: cell.column * @side + @side / 2, y: cell.row * @side + @side / 2 }
}

// Returns the cell and the eight around it.
pub fn Cell.neighborhood(self) -> [Cell; 9] {
  var cells = [self; 9]
  for i in 0..9 {
    cells[i] = Cell { column: @column + i % 3 - 1, row: @row + i / 3 - 1 }
  }

  cells
}

// Returns the cell's place in a coarser grid, whose cells are `size` of these on a side.
pub fn Cell.block(self, size: Int) -> Cell {
  Cell { column: @column.floor_div(size), row: @row.floor_div(size) }
}
