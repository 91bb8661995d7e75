// Reads a field plan, from a table that has a line for each plot, or from a map of the field.
import unicode
import ./log { Hundredths }
import ./plan { Cell, Kind, Measure, Plan, Spot }
import ./sheet { Row, Sheet, Unreadable }

pub fn read(text: Str) -> Plan {
  pasted = sheet.read(text)
  first = pasted.rows.first() else fail Unreadable { message: "There's no plan yet." }
  has_headings = first.column_named(["plot", "range", "row", "column", "variety"]) is not none
  var cells = if has_headings { read_table(first, pasted.body()) } else { read_map(pasted.rows) }
  if not cells.any((_, cell) => cell.kind == :plot) {
    fail Unreadable { message: "The plan has only alleys and borders." }
  }

  unify_spellings(edit cells)
  Plan(cells)
}

// A map shows the field as the picture does, so its last line is range 1.
fn read_map(rows: [Row]) -> Map<Spot, Cell> {
  var cells = Map<Spot, Cell>()
  for down, row in rows {
    for across, variety in row.cells {
      spot = Spot { range: rows.size - down, column: across + 1 }
      if not variety.is_empty() { cells[spot] = cell_of(spot, variety) }
    }
  }

  cells
}

data Columns {
  range: Int,
  column: Int,
  variety: Int,
  name: Int?,
  length: Int?,
  width: Int?,
  area: Int?,
}

fn columns_of(headings: Row) -> Columns {
  // Some stations say range and row, and others row and column.
  has_range = headings.column_named(["range"]) is not none
  column = headings.column_named(["column", "col", "pass", if has_range { "row" } else { "col" }])

  Columns {
    range: headings.column_named(["range", "row"]) else fail lacks(headings, "range"),
    column: column else fail lacks(headings, "column"),
    variety: headings.column_named(["variety", "hybrid", "genotype", "treatment", "name", "entry"])
      else fail lacks(headings, "variety"),
    name: headings.column_named(["plot", "plot number"]),
    length: headings.column_named(["length", "plot length"]),
    width: headings.column_named(["width", "plot width"]),
    area: headings.column_named(["area", "plot area"]),
  }
}

pub fn size_column(headings: Row) -> Int? {
  columns = columns_of(headings) catch _ { return none }
  columns.area else (columns.length else columns.width)
}

fn lacks(headings: Row, name: Str) -> Unreadable {
  headings.problem("no column is headed “{name}”.")
}

fn read_table(headings: Row, rows: [Row]) -> Map<Spot, Cell> {
  columns = columns_of(headings)
  var cells = Map<Spot, Cell>()
  for row in rows {
    // A name that's split in two would lose its end, and be averaged with others that begin alike.
    if row.is_wider_than(headings.cells.size) {
      fail row.problem("there are more cells than headings. Is a name split at a space or a comma?")
    }

    spot = Spot { range: read_whole(row, columns.range), column: read_whole(row, columns.column) }
    if cells.has(spot) {
      fail row.problem("range {spot.range}, column {spot.column} is already taken.")
    }

    cells[spot] = read_cell(row, columns, spot)
  }

  cells
}

fn read_cell(row: Row, columns: Columns, spot: Spot) -> Cell {
  (variety, name) = (row.cell(columns.variety), row.cell(columns.name))
  if variety.is_empty() {
    fail row.problem("give a variety, or write “alley” or “border”.")
  }

  plain = cell_of(spot, variety)

  Cell {
    ..plain,
    name: if name.is_empty() { plain.name } else { name },
    length: read_measure(row, columns.length),
    width: read_measure(row, columns.width),
    area: read_measure(row, columns.area),
  }
}

fn cell_of(spot: Spot, variety: Str) -> Cell {
  kind = kind_of(variety.lower_ascii())
  Cell {
    kind,
    name: "R{spot.range}C{spot.column}",
    variety: if kind == :plot { variety } else { "" },
  }
}

table kind_of(word: Str) -> Kind {
  "alley" or "empty" or "-" or "."           => :alley
  "border" or "buffer" or "fill" or "filler" => :border
  else                                       => :plot
}

fn read_whole(row: Row, column: Int) -> Int {
  cell = row.cell(column)
  cell.to_int() else fail row.problem("“{cell}” isn't the number of a range or a column.")
}

fn read_measure(row: Row, column: Int?) -> Measure? {
  cell = row.cell(column)
  if sheet.is_missing(cell) { return none }
  if sheet.number<Hundredths>(cell) is some(number) and Measure.of(number) is some(measure) {
    return measure
  }

  fail row.problem("“{cell}” isn't a plot's size in feet or meters.")
}

// A slip of the Shift key shouldn't split one variety's average into two.
fn unify_spellings(edit cells: Map<Spot, Cell>) {
  var spellings = Map<Text, Text>()
  for _, edit cell in cells {
    cell.variety = spellings.get_or_insert(unicode.lower(cell.variety), cell.variety)
  }
}
