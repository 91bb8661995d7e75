// Why a plan's table that can be read can't be trusted.
import ./grain { Units }
import ./plan_columns { Columns }
import ./sheet { Row, Sheet, Unreadable }
import ./sizes { Dimension, SizeColumn }
import ./wording

// `rows` are those under the headings.
pub fn first(pasted: Sheet, rows: [Row], columns: Columns, units: Units) -> Unreadable? {
  size_indexes = columns.sizes.sorted_by(size => Int(size.dimension)).map(size => size.index)
  in_sizes(pasted.rows[0], rows, columns.sizes, units)
    else pasted.fault_in_commas(rows, size_indexes)
    else in_short_lines(pasted, rows, columns)
    else in_blocks(pasted, rows, columns)
}

fn in_sizes(headings: Row, rows: [Row], columns: [SizeColumn], units: Units) -> Unreadable? {
  for dimension in Dimension.all {
    rivals = columns.filter(column => column.dimension == dimension)
    if rivals.size > 1 {
      names = wording.listed(rivals.map(column => headings.column_title(column.index)))
      return headings.problem("{names} each give the plots' {dimension.name}. Keep just one.")
    }
  }

  if columns.first_where(column => column.unit.system != units) is some(other) {
    return Unreadable { message: "Its headings say {other.unit.label}, so change the units below." }
  }

  for row in rows {
    for column in columns {
      cell = row.cell(column.index)
      if not sheet.is_missing(cell) and column.convert(cell, units) is none {
        return row.problem(
          "“{cell}” isn't a plot's size under {headings.column_title(column.index)}."
        )
      }
    }
  }

  none
}

// A plot that has nothing but its place and its names has no size that could have slid over.
fn in_short_lines(pasted: Sheet, rows: [Row], columns: Columns) -> Unreadable? {
  if columns.sizes.is_empty() { return none }
  label_count = if columns.name is none { 3 } else { 4 }
  for row in rows {
    if not columns.is_plot(row) or row.cells.size <= label_count { continue }
    if pasted.fault_in_spacing(row, pasted.rows[0]) is some(fault) { return fault }
  }

  none
}

// If any plot has a block, each needs one, and not another column's cell that slid into its place.
pub fn in_blocks(pasted: Sheet, rows: [Row], columns: Columns) -> Unreadable? {
  if not rows.any(row => columns.gives_block(row)) { return none }
  for row in rows {
    if not columns.is_plot(row) { continue }
    if not columns.gives_block(row) {
      return row.problem("this plot has no block. Give one to every plot, or to none.")
    }

    if pasted.fault_in_spacing(row, pasted.rows[0]) is some(fault) { return fault }
  }

  none
}
