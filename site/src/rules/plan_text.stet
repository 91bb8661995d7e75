// Reads a field plan, from a table that has a line for each plot, or from a map of the field.
import unicode
import ./grain { Units }
import ./plan { Cell, Kind, Plan, PlotSize, Spot }
import ./sheet { Row, Sheet, Unreadable }
import ./sizes { Dimension, SizeColumn }
import ./wording

// A plan that has a fault is refused when it's pasted. But a trial may have been saved with it
// before there was a rule against it, and has to go on opening.
pub data Reading { plan: Plan, usage: Usage? = none, fault: Unreadable? = none }

// What became of a table's columns, by their titles, and how many lines were above its headings.
pub data Usage { sizes: List<Text>, unused: List<Text>, lines_above: Int }

// A `loose` match takes the first heading that fits, even "Row (ft)" or "Variety No". It tells a
// table from a map, and reads a trial that was saved with its columns chosen that way.
pub type Matching = strict | loose

pub fn read(text: Str, units: Units) -> Reading {
  found = read_under(text, title_lines(text), units, :strict)
  if found.fault is some(fault) { fail fault }
  found
}

// How many lines are above a table's headings. A map has none.
pub fn title_lines(text: Str) -> Size { sheet.lines_before_row(text, heads_a_table) else 0 }

fn heads_a_table(row: Row) -> Bool {
  _ = columns_of(row, :loose) catch _ { return false }
  true
}

// Whether it's a table in which a loose match would choose other columns.
pub fn has_lookalike_headings(text: Str) -> Bool {
  {
    headings = sheet.read(text, lines_above: title_lines(text)).rows.first() else return false
    columns_of(headings, :loose) != columns_of(headings, :strict)
  } catch _ {
    false
  }
}

pub fn read_under(text: Str, lines_above: Size, units: Units, matching: Matching) -> Reading {
  pasted = sheet.read(text, lines_above: lines_above)
  first = pasted.rows.first() else fail Unreadable { message: "There's no plan yet." }
  has_headings = first.column_named(["plot", "range", "row", "column", "variety"]) is not none
  if has_headings { read_table(pasted, units, matching) } else { read_map(pasted.rows) }
}

fn plan_of(take cells: Map<Spot, Cell>) -> Plan {
  if not cells.any((_, cell) => cell.kind == :plot) {
    fail Unreadable { message: "The plan has only alleys and borders." }
  }

  unify_spellings(edit cells)
  Plan(cells)
}

// A map shows the field as the picture does, so its last line is range 1.
fn read_map(rows: [Row]) -> Reading {
  var cells = Map<Spot, Cell>()
  for down, row in rows {
    for across, variety in row.cells {
      spot = Spot { range: rows.size - down, column: across + 1 }
      if not variety.is_empty() { cells[spot] = cell_of(spot, variety) }
    }
  }

  Reading { plan: plan_of(cells) }
}

data Columns {
  range: Int,
  column: Int,
  variety: Int,
  name: Int?,
  block: Int?,
  sizes: List<SizeColumn> = [],
}

fn columns_of(headings: Row, matching: Matching) -> Columns {
  // Some stations say range and row, and others row and column.
  has_range = column_for(headings, ["range"], matching) is not none
  column_names = ["column", "col", "pass", if has_range { "row" } else { "col" }]
  variety_names = ["variety", "hybrid", "genotype", "treatment", "name", "entry"]
  block_names = ["rep", "replicate", "replication", "block"]

  Columns {
    range: column_for(headings, ["range", "row"], matching) else fail lacks(headings, "range"),
    column: column_for(headings, column_names, matching) else fail lacks(headings, "column"),
    variety: column_for(headings, variety_names, matching) else fail lacks(headings, "variety"),
    name: column_for(headings, ["plot", "plot number"], matching, loose_words: sheet.id_words),
    block: column_for(headings, block_names, matching, loose_words: sheet.id_words),
  }
}

// The column that has the earliest of these headings, with no unit.
fn column_for(
  headings: Row,
  names: [Str],
  matching: Matching,
  loose_words: [Text] = sheet.plan_words,
) -> Int? {
  if matching == :loose { return headings.columns_named(names, loose_words).first() }
  for name in names {
    found = headings.columns_named([name], sheet.id_words)
      .filter(column => not sizes.has_unit_sign(headings.cell(column)))
    if found.is_empty() { continue }
    return found.first_where(column => says_only(headings.cell(column), name)) else found[0]
  }

  none
}

// A "#" means "No", and what's in another script could mean anything.
fn says_only(heading: Str, name: Str) -> Bool {
  sheet.words_of(heading).join(" ") == name and not heading.has('#') and heading.bytes.is_ascii()
}

// Only a saved trial can have several to choose from. It keeps to the plainest heading, which is
// the one that it was laid out with.
fn size_column(headings: Row, dimension: Dimension, units: Units) -> SizeColumn? {
  found = sizes.columns_in(headings, units).filter(column => column.dimension == dimension)
  plainest = headings.column_named([dimension.name, "plot {dimension.name}"])
  found.first_where(column => found.size == 1 or column.index == plainest)
}

fn fault_in_sizes(headings: Row, rows: [Row], units: Units) -> Unreadable? {
  columns = sizes.columns_in(headings, units)
  for dimension in Dimension.all {
    rivals = columns.filter(column => column.dimension == dimension)
    if rivals.size > 1 {
      names = wording.listed(rivals.map(column => headings.column_title(column.index)))
      return headings.problem("{names} each give the plots' {dimension.name}. Keep just one.")
    }
  }

  if columns.first_where(column => column.unit.system != units) is some(other) {
    return Unreadable { message: "Its headings say {other.unit.label}, so change the units below." }
  }

  for row in rows {
    for column in columns {
      cell = row.cell(column.index)
      if not sheet.is_missing(cell) and column.convert(cell, units) is none {
        return row.problem(
          "“{cell}” isn't a plot's size under {headings.column_title(column.index)}."
        )
      }
    }
  }

  none
}

fn lacks(headings: Row, name: Str) -> Unreadable {
  headings.problem("no column is headed “{name}”.")
}

// A plot that has nothing but its place and its names has no size that could have slid over.
fn fault_in_spacing(pasted: Sheet, row: Row, columns: Columns) -> Unreadable? {
  label_count = if columns.name is none { 3 } else { 4 }
  if columns.sizes.is_empty() or not is_plot(row, columns) or row.cells.size <= label_count {
    return none
  }

  pasted.fault_in_spacing(row, pasted.rows[0])
}

// If any plot has a block, each needs one, and not another column's cell that slid into its place.
fn fault_in_blocks(pasted: Sheet, rows: [Row], columns: Columns) -> Unreadable? {
  if not rows.any(row => gives_block(row, columns)) { return none }
  for row in rows {
    if not is_plot(row, columns) { continue }
    if not gives_block(row, columns) {
      return row.problem("this plot has no block. Give one to every plot, or to none.")
    }

    if pasted.fault_in_spacing(row, pasted.rows[0]) is some(fault) { return fault }
  }

  none
}

fn is_plot(row: Row, columns: Columns) -> Bool {
  kind_of(row.cell(columns.variety).lower_ascii()) == :plot
}

fn gives_block(row: Row, columns: Columns) -> Bool {
  not sheet.is_missing(row.cell(columns.block)) and is_plot(row, columns)
}

fn read_table(pasted: Sheet, units: Units, matching: Matching) -> Reading {
  (headings, rows) = (pasted.rows[0], pasted.body())
  headed = columns_of(headings, matching)
  block_fault = fault_in_blocks(pasted, rows, headed)
  columns = Columns {
    ..headed,
    // A saved trial whose blocks would be refused is one block.
    block: if block_fault is none { headed.block } else { none },
    sizes: Dimension.all.filter_map(dimension => size_column(headings, dimension, units)),
  }

  var cells = Map<Spot, Cell>()
  for row in rows {
    // A name that's split in two would lose its end, and be averaged with others that begin alike.
    if row.is_wider_than(headings.cells.size) {
      fail row.problem("there are more cells than headings. Is a name split at a space or a comma?")
    }

    spot = Spot { range: read_whole(row, columns.range), column: read_whole(row, columns.column) }
    if cells.has(spot) {
      fail row.problem("range {spot.range}, column {spot.column} is already taken.")
    }

    cells[spot] = read_cell(row, columns, spot, units)
  }

  plan = plan_of(cells)
  Reading {
    plan,
    usage: usage_of(headings, rows, columns, plan),
    fault: fault_in_sizes(headings, rows, units)
      else pasted.fault_in_commas(rows, columns.sizes.map(size => size.index))
      else rows.filter_map(row => fault_in_spacing(pasted, row, columns)).first()
      else block_fault,
  }
}

fn usage_of(headings: Row, rows: [Row], columns: Columns, plan: Plan) -> Usage {
  sizing = columns.sizes.filter(it => plan.cells.any((_, cell) => is_sized_by(cell, it.dimension)))
  has_blocks = plan.cells.any((_, cell) => cell.block is not none)
  var usage = Usage { sizes: [], unused: [], lines_above: headings.line - 1 }
  for index, heading in headings.cells {
    is_empty = heading.is_empty() and rows.all(row => row.cell(index).is_empty())
    is_read = [columns.range, columns.column, columns.variety].has(index)
      or columns.name == index
      or (has_blocks and columns.block == index)
    if sizing.any(it => it.index == index) {
      usage.sizes.push(headings.column_title(index))
    } else if not is_read and not is_empty {
      usage.unused.push(headings.column_title(index))
    }
  }

  usage
}

fn is_sized_by(cell: Cell, dimension: Dimension) -> Bool {
  cell.kind == :plot and match dimension {
    :length => cell.length is not none and cell.area is none
    :width => cell.width is not none and cell.area is none
    :area => cell.area is not none
  }
}

fn read_cell(row: Row, columns: Columns, spot: Spot, units: Units) -> Cell {
  (variety, name) = (row.cell(columns.variety), row.cell(columns.name))
  if variety.is_empty() {
    fail row.problem("give a variety, or write “alley” or “border”.")
  }

  plain = cell_of(spot, variety)

  Cell {
    ..plain,
    name: if name.is_empty() { plain.name } else { name },
    block: if gives_block(row, columns) { row.cell(columns.block) } else { none },
    length: read_size(row, columns, :length, units),
    width: read_size(row, columns, :width, units),
    area: read_size(row, columns, :area, units),
  }
}

fn cell_of(spot: Spot, variety: Str) -> Cell {
  kind = kind_of(variety.lower_ascii())
  Cell { kind, name: spot.label(), variety: if kind == :plot { variety } else { "" } }
}

table kind_of(word: Str) -> Kind {
  "alley" or "empty" or "-" or "."           => :alley
  "border" or "buffer" or "fill" or "filler" => :border
  else                                       => :plot
}

fn read_whole(row: Row, column: Int) -> Int {
  cell = row.cell(column)
  cell.to_int() else fail row.problem("“{cell}” isn't the number of a range or a column.")
}

fn read_size(row: Row, columns: Columns, dimension: Dimension, units: Units) -> PlotSize? {
  column = try columns.sizes.first_where(it => it.dimension == dimension)
  column.convert(row.cell(column.index), units)
}

// A slip of the Shift key or the space bar shouldn't split one variety, or one block, into two.
fn unify_spellings(edit cells: Map<Spot, Cell>) {
  var varieties = Map<Text, Text>(), blocks = Map<Text, Text>()
  for _, edit cell in cells {
    cell.variety = varieties.get_or_insert(key_of(cell.variety), cell.variety)
    if cell.block is some(block) { cell.block = blocks.get_or_insert(key_of(block), block) }
  }
}

fn key_of(name: Str) -> Text {
  var spaced = ""
  for c in name.chars {
    spaced.push_char(if c.is_space() { ' ' } else { c })
  }

  unicode.name_key(spaced.words().list().join(" "))
}
