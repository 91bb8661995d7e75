// The combine's running list of weights and moistures.
import ./grain { Units }
import ./sheet { Row, Sheet, Unreadable }
import ./wording

pub type Thousandths = Decimal(3)
pub type Hundredths = Decimal(2)

// In pounds or kilograms. An empty hopper can read a little under zero.
pub type Weight = Thousandths where -100_000 <= it <= 100_000

// The percentage of the wet weight that's water.
pub type Moisture = Hundredths where 0 <= it < 100, "Give a percentage from 0 to 99."

// A weighing that lacks a reading still has its place in the list.
pub data Weighing { weight: Weight?, moisture: Moisture? }

pub data HarvestLog { weighings: List<Weighing>, notes: List<Text> }

// Reads a paste, or says why it's refused. With no `units`, its headings may name either system.
pub fn read(text: Str, units: Units?) -> HarvestLog {
  // A list that's accepted has a moisture of 1% or more, if it has any.
  claim if succeeds and any weighing in result.weighings { weighing.moisture is not none } {
    any weighing in result.weighings { weighing.moisture is some(moisture) and moisture >= 1 }
  }

  // If spaces part it, no short line weighs 1 or more.
  claim if succeeds {
    not has_heavy_short_line(sheet.read(text, notes_in: :lines_and_cells), result.weighings)
  }

  pasted = sheet_of(text)
  found = from_sheet(pasted)
  if first_fault(pasted, found.weighings, units) is some(fault) { fail fault }
  found
}

// A line is short if it has fewer cells than the headings or, with no headings, than any other.
spec fn has_heavy_short_line(pasted: Sheet, weighings: [Weighing]) -> Bool {
  heading_count = pasted.rows.size - weighings.size
  pasted.separator is none and any index, weighing in weighings {
    weighing.weight is some(weight) and weight >= 1 and any at, other in pasted.rows {
      (heading_count == 0 or at == 0)
        and pasted.rows[heading_count + index].cells.size < other.cells.size
    }
  }
}

pub fn sheet_of(text: Str) -> Sheet { sheet.read(text, notes_in: :lines_and_cells) }

// It fails if a line can't be read, but doesn't look for faults.
pub fn from_sheet(pasted: Sheet) -> HarvestLog {
  first = pasted.rows.first() else fail Unreadable { message: "There are no weighings yet." }
  columns = columns_of(first)
  rows = if columns.has_headings { pasted.body() } else { copy pasted.rows }
  HarvestLog { weighings: rows.map(row => read_weighing(row, columns)), notes: pasted.notes }
}

data Columns { weight: Int, moisture: Int, count: Int, has_headings: Bool }

fn weight_columns(headings: Row) -> List<Int> {
  names: List<Text> = ["weight", "plot weight", "grain weight", "wet weight", "wt", "mass"]
  headings.columns_named(names, ["lb", "lbs", "kg"])
}

fn moisture_columns(headings: Row) -> List<Int> {
  names: List<Text> = ["moisture", "grain moisture", "moist", "mst", "mc", "h2o"]
  headings.columns_named(names, ["pct", "percent"])
}

fn columns_of(first: Row) -> Columns {
  (weight, moisture) = (weight_columns(first).first(), moisture_columns(first).first())
  if weight is none and moisture is none {
    return Columns { weight: 0, moisture: 1, count: 2, has_headings: false }
  }

  Columns {
    weight: weight else fail first.problem("no column is headed “weight”."),
    moisture: moisture else fail first.problem("no column is headed “moisture”."),
    count: first.cells.size,
    has_headings: true,
  }
}

fn read_weighing(row: Row, columns: Columns) -> Weighing {
  // A third number could be a counter or a test weight, and a guess would spoil every yield.
  if row.is_wider_than(columns.count) {
    fail row.problem(
      "there are more than {columns.count} columns. Give each one a heading, such as “weight” or “moisture”."
    )
  }

  Weighing {
    weight: read_weight(row, row.cell(columns.weight)),
    moisture: read_moisture(row, row.cell(columns.moisture)),
  }
}

fn read_weight(row: Row, cell: Str) -> Weight? {
  if sheet.is_missing(cell) { return none }
  if sheet.number<Thousandths>(cell) is some(number) and Weight.of(number) is some(weight) {
    return weight
  }

  fail row.problem("“{cell}” isn't a plot's weight.")
}

// A moisture sensor reads 0 when it has too little grain to measure.
fn read_moisture(row: Row, cell: Str) -> Moisture? {
  if sheet.is_missing(cell) { return none }
  digits = (cell.strip_suffix("%") else cell).trim()
  if sheet.number<Hundredths>(digits) is some(number) and Moisture.of(number) is some(moisture) {
    return if moisture == 0 { none } else { moisture }
  }

  fail row.problem("“{cell}” isn't a moisture from 0 to 99%.")
}

// Why a list that can be read can't be trusted.
fn first_fault(pasted: Sheet, weighings: [Weighing], units: Units?) -> Unreadable? {
  first = pasted.rows[0]
  columns = columns_of(first)
  rows = pasted.rows[if columns.has_headings { 1 } else { 0 }..]
  full_row = if columns.has_headings {
    first
  } else {
    rows.max_by(row => row.cells.size) else first
  }

  fault_in_headings(first)
    else pasted.fault_in_commas(rows, [columns.weight, columns.moisture])
    else fault_in_short_lines(pasted, rows, weighings, full_row)
    else fault_in_moistures(weighings)
    else fault_in_units(first, try units)
}

fn fault_in_headings(headings: Row) -> Unreadable? {
  rivals_for("weight", weight_columns(headings), headings)
    else rivals_for("moisture", moisture_columns(headings), headings)
}

fn rivals_for(reading: Str, columns: [Int], headings: Row) -> Unreadable? {
  if columns.size < 2 { return none }
  names = wording.listed(columns.map(column => headings.column_title(column)))
  headings.problem("{names} could each be the {reading}. Keep just one.")
}

// An empty alley's line is often short. Any other weight may be a moisture that slid over.
fn fault_in_short_lines(
  pasted: Sheet,
  rows: [Row],
  weighings: [Weighing],
  full_row: Row,
) -> Unreadable? {
  claim if result is none and pasted.separator is none {
    every index, weighing in weighings {
      if weighing.weight is some(weight) and weight >= 1 {
        rows[index].cells.size >= full_row.cells.size
      }
    }
  }

  for index, weighing in weighings {
    if weighing.weight is some(weight) and (weight >= 1 or weighing.moisture is not none) {
      if pasted.fault_in_spacing(rows[index], full_row) is some(fault) { return fault }
    }
  }

  none
}

// One reading can be below 1%, as in an alley, but no crop is that dry throughout.
fn fault_in_moistures(weighings: [Weighing]) -> Unreadable? {
  readings = weighings.filter_map(weighing => weighing.moisture)
  if readings.is_empty() or readings.any(moisture => moisture >= 1) { return none }
  Unreadable { message: "Every moisture is below 1, as a fraction would be. Write 18.2 for 18.2%." }
}

// Only the weight's heading can name the list's units, as "Weight (kg)" does.
fn fault_in_units(headings: Row, units: Units) -> Unreadable? {
  heading = headings.cell(weight_columns(headings).first())
  named = try sheet.words_of(heading).filter_map(word => units_of(word)).first()
  if named == units { return none }
  Unreadable { message: "Its headings say {named.weight}, so change the units below." }
}

table units_of(word: Str) -> Units? {
  "kg"          => :metric
  "lb" or "lbs" => :us
  else          => none
}
