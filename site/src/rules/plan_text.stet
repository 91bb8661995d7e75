// Reads a field plan, from a table that has a line for each plot, or from a map of the field.
import ./grain { Units }
import ./plan { Cell, Plan, PlotSize, Spot, kind_of }
import ./plan_columns { Columns }
import ./plan_faults
import ./plan_usage { Usage }
import ./sheet { Row, Sheet, Unreadable }
import ./sizes { Dimension }
import ./spellings

// A map has no usage.
pub data Reading { plan: Plan, usage: Usage? = none }

// Reads a paste, or says why it's refused.
pub fn read(text: Str, units: Units) -> Reading {
  pasted = sheet_of(text)
  if not is_table(pasted) { return Reading { plan: from_map(pasted.rows) } }

  (headings, rows) = (pasted.rows[0], pasted.body())
  columns = plan_columns.choose(headings, units)
  plan = from_table(headings, rows, columns, units)
  if plan_faults.first(pasted, rows, columns, units) is some(fault) { fail fault }
  Reading { plan, usage: plan_usage.of_table(headings, rows, columns, plan) }
}

pub fn sheet_of(text: Str) -> Sheet { sheet.read(text, lines_above: title_lines(text)) }

// How many lines are above a table's headings. A title can have some of their words, so lines are
// passed over only on the way to one that has all three of range, column and variety.
pub fn title_lines(text: Str) -> Size {
  sheet.lines_before_row(text, plan_columns.has_needed_headings) else 0
}

// With any title gone, one heading is enough. So a table that lacks a column is refused for that,
// and isn't laid as a map with its headings for varieties.
pub fn is_table(pasted: Sheet) -> Bool {
  pasted.rows.first() is some(first) and plan_columns.has_any_heading(first)
}

// A map shows the field as the picture does, so its last line is range 1.
pub fn from_map(rows: [Row]) -> Plan {
  if rows.is_empty() { fail Unreadable { message: "There's no plan yet." } }
  var cells = Map<Spot, Cell>()
  for down, row in rows {
    for across, variety in row.cells {
      spot = Spot { range: rows.size - down, column: across + 1 }
      if not variety.is_empty() { cells[spot] = cell_of(spot, variety) }
    }
  }

  plan_of(cells)
}

// It fails if a line can't be read, but doesn't look for faults.
pub fn from_table(headings: Row, rows: [Row], columns: Columns, units: Units) -> Plan {
  var cells = Map<Spot, Cell>()
  for row in rows {
    // A name that's split in two would lose its end, and be averaged with others that begin alike.
    if row.is_wider_than(headings.cells.size) {
      fail row.problem("there are more cells than headings. Is a name split at a space or a comma?")
    }

    spot = Spot { range: read_whole(row, columns.range), column: read_whole(row, columns.column) }
    if cells.has(spot) {
      fail row.problem("range {spot.range}, column {spot.column} is already taken.")
    }

    cells[spot] = read_cell(row, columns, spot, units)
  }

  plan_of(cells)
}

fn plan_of(take cells: Map<Spot, Cell>) -> Plan {
  if not cells.any((_, cell) => cell.kind == :plot) {
    fail Unreadable { message: "The plan has only alleys and borders." }
  }

  spellings.unify(edit cells)
  Plan(cells)
}

fn read_cell(row: Row, columns: Columns, spot: Spot, units: Units) -> Cell {
  (variety, name) = (row.cell(columns.variety), row.cell(columns.name))
  if variety.is_empty() {
    fail row.problem("give a variety, or write “alley” or “border”.")
  }

  plain = cell_of(spot, variety)

  Cell {
    ..plain,
    name: if name.is_empty() { plain.name } else { name },
    block: if columns.gives_block(row) { row.cell(columns.block) } else { none },
    length: read_size(row, columns, :length, units),
    width: read_size(row, columns, :width, units),
    area: read_size(row, columns, :area, units),
  }
}

fn cell_of(spot: Spot, variety: Str) -> Cell {
  kind = kind_of(variety)
  Cell { kind, name: spot.label(), variety: if kind == :plot { variety } else { "" } }
}

fn read_whole(row: Row, column: Int) -> Int {
  cell = row.cell(column)
  cell.to_int() else fail row.problem("“{cell}” isn't the number of a range or a column.")
}

fn read_size(row: Row, columns: Columns, dimension: Dimension, units: Units) -> PlotSize? {
  column = try columns.sizes.first_where(it => it.dimension == dimension)
  column.convert(row.cell(column.index), units)
}
