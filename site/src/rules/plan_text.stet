// Reads a field plan, from a table that has a line for each plot, or from a map of the field.
import ./grain { Units }
import ./plan { Cell, Plan, PlotSize, Spot, kind_of }
import ./plan_columns { Columns, Matching, columns_of }
import ./plan_faults
import ./plan_usage { Usage }
import ./sheet { Row, Sheet, Unreadable }
import ./sizes { Dimension, SizeColumn }
import ./spellings

// A plan that has a fault is refused when it's pasted. But a trial may have been saved with it
// before there was a rule against it, and has to go on opening.
pub data Reading { plan: Plan, usage: Usage? = none, fault: Unreadable? = none }

pub fn read(text: Str, units: Units) -> Reading {
  found = read_under(text, title_lines(text), units, :strict)
  if found.fault is some(fault) { fail fault }
  found
}

// How many lines are above a table's headings. A map has none.
pub fn title_lines(text: Str) -> Size { sheet.lines_before_row(text, heads_a_table) else 0 }

fn heads_a_table(row: Row) -> Bool {
  _ = columns_of(row, :loose) catch _ { return false }
  true
}

// Whether it's a table in which a loose match would choose other columns.
pub fn has_lookalike_headings(text: Str) -> Bool {
  {
    headings = sheet.read(text, lines_above: title_lines(text)).rows.first() else return false
    columns_of(headings, :loose) != columns_of(headings, :strict)
  } catch _ {
    false
  }
}

pub fn read_under(text: Str, lines_above: Size, units: Units, matching: Matching) -> Reading {
  pasted = sheet.read(text, lines_above: lines_above)
  first = pasted.rows.first() else fail Unreadable { message: "There's no plan yet." }
  has_headings = first.column_named(["plot", "range", "row", "column", "variety"]) is not none
  if has_headings { read_table(pasted, units, matching) } else { read_map(pasted.rows) }
}

fn plan_of(take cells: Map<Spot, Cell>) -> Plan {
  if not cells.any((_, cell) => cell.kind == :plot) {
    fail Unreadable { message: "The plan has only alleys and borders." }
  }

  spellings.unify(edit cells)
  Plan(cells)
}

// A map shows the field as the picture does, so its last line is range 1.
fn read_map(rows: [Row]) -> Reading {
  var cells = Map<Spot, Cell>()
  for down, row in rows {
    for across, variety in row.cells {
      spot = Spot { range: rows.size - down, column: across + 1 }
      if not variety.is_empty() { cells[spot] = cell_of(spot, variety) }
    }
  }

  Reading { plan: plan_of(cells) }
}

// Only a saved trial can have several to choose from. It keeps to the plainest heading, which is
// the one that it was laid out with.
fn size_column(headings: Row, dimension: Dimension, units: Units) -> SizeColumn? {
  found = sizes.columns_in(headings, units).filter(column => column.dimension == dimension)
  plainest = headings.column_named([dimension.name, "plot {dimension.name}"])
  found.first_where(column => found.size == 1 or column.index == plainest)
}

fn read_table(pasted: Sheet, units: Units, matching: Matching) -> Reading {
  (headings, rows) = (pasted.rows[0], pasted.body())
  headed = columns_of(headings, matching)
  block_fault = plan_faults.in_blocks(pasted, rows, headed)
  columns = Columns {
    ..headed,
    // A saved trial whose blocks would be refused is one block.
    block: if block_fault is none { headed.block } else { none },
    sizes: Dimension.all.filter_map(dimension => size_column(headings, dimension, units)),
  }

  var cells = Map<Spot, Cell>()
  for row in rows {
    // A name that's split in two would lose its end, and be averaged with others that begin alike.
    if row.is_wider_than(headings.cells.size) {
      fail row.problem("there are more cells than headings. Is a name split at a space or a comma?")
    }

    spot = Spot { range: read_whole(row, columns.range), column: read_whole(row, columns.column) }
    if cells.has(spot) {
      fail row.problem("range {spot.range}, column {spot.column} is already taken.")
    }

    cells[spot] = read_cell(row, columns, spot, units)
  }

  plan = plan_of(cells)
  Reading {
    plan,
    usage: plan_usage.of_table(headings, rows, columns, plan),
    fault: plan_faults.in_sizes(headings, rows, units)
      else pasted.fault_in_commas(rows, columns.sizes.map(size => size.index))
      else plan_faults.in_short_lines(pasted, rows, columns)
      else block_fault,
  }
}

fn read_cell(row: Row, columns: Columns, spot: Spot, units: Units) -> Cell {
  (variety, name) = (row.cell(columns.variety), row.cell(columns.name))
  if variety.is_empty() {
    fail row.problem("give a variety, or write “alley” or “border”.")
  }

  plain = cell_of(spot, variety)

  Cell {
    ..plain,
    name: if name.is_empty() { plain.name } else { name },
    block: if columns.gives_block(row) { row.cell(columns.block) } else { none },
    length: read_size(row, columns, :length, units),
    width: read_size(row, columns, :width, units),
    area: read_size(row, columns, :area, units),
  }
}

fn cell_of(spot: Spot, variety: Str) -> Cell {
  kind = kind_of(variety)
  Cell { kind, name: spot.label(), variety: if kind == :plot { variety } else { "" } }
}

fn read_whole(row: Row, column: Int) -> Int {
  cell = row.cell(column)
  cell.to_int() else fail row.problem("“{cell}” isn't the number of a range or a column.")
}

fn read_size(row: Row, columns: Columns, dimension: Dimension, units: Units) -> PlotSize? {
  column = try columns.sizes.first_where(it => it.dimension == dimension)
  column.convert(row.cell(column.index), units)
}
