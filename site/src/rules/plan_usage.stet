// What became of a table's columns, for the form to report.
import ./plan { Cell, Plan }
import ./plan_columns { Columns }
import ./sheet { Row }
import ./sizes { Dimension }

// The columns are given by their titles, and `lines_above` counts the lines above the headings.
pub data Usage { sizes: List<Text>, unused: List<Text>, lines_above: Int }

pub fn of_table(headings: Row, rows: [Row], columns: Columns, plan: Plan) -> Usage {
  sizing = columns.sizes.filter(it => plan.cells.any((_, cell) => is_sized_by(cell, it.dimension)))
  has_blocks = plan.cells.any((_, cell) => cell.block is not none)
  var usage = Usage { sizes: [], unused: [], lines_above: headings.line - 1 }
  for index, heading in headings.cells {
    is_empty = heading.is_empty() and rows.all(row => row.cell(index).is_empty())
    is_read = [columns.range, columns.column, columns.variety].has(index)
      or columns.name == index
      or (has_blocks and columns.block == index)
    if sizing.any(it => it.index == index) {
      usage.sizes.push(headings.column_title(index))
    } else if not is_read and not is_empty {
      usage.unused.push(headings.column_title(index))
    }
  }

  usage
}

fn is_sized_by(cell: Cell, dimension: Dimension) -> Bool {
  cell.kind == :plot and match dimension {
    :length => cell.length is not none and cell.area is none
    :width => cell.width is not none and cell.area is none
    :area => cell.area is not none
  }
}
