// Splits pasted text into cells, whether it came from a spreadsheet, a CSV file or a printout.
import csv
import unicode

// Why a paste can't be used, as a sentence for the person who pasted it.
pub data Unreadable { message: Text }

pub data Row { line: Int, cells: List<Text> }

// A line that starts with # is a note, and not a row.
pub data Sheet { rows: List<Row>, notes: List<Text>, separator: csv.Separator? }

fn Sheet.is_split_at_spaces(self) -> Bool { @separator is none }

// A line that begins with "# " is always a note. With `lines_and_cells`, so is one whose only cell
// does.
pub type NotesIn = lines | lines_and_cells

pub fn read(text: Str, lines_above: Size = 0, notes_in: NotesIn = :lines) -> Sheet {
  var lines = lines_of(text)
  lines.remove_range(0, lines_above)
  if notes_in == :lines_and_cells { lines = lines.map(line => note_in_cell(line) else line) }
  separator = separator_of(lines)
  var rows = List<Row>(), notes = List<Text>()
  for index, line in lines {
    line_number = lines_above + index + 1
    if is_note(line) {
      notes.push(line.trim().strip_prefix("#")?.trim() else line)
      continue
    }

    cells = split(line, separator) catch _ {
      fail Unreadable { message: "Line {line_number} has a quotation mark out of place." }
    }

    if cells.any(cell => not cell.is_empty()) { rows.push(Row { line: line_number, cells }) }
  }

  Sheet { rows, notes, separator }
}

fn lines_of(text: Str) -> List<Text> {
  plain = text.replace("\u{feff}", "").replace("\r\n", "\n").replace("\r", "\n")
  plain.lines().map(line => Text(line))
}

// How many lines come before the first such row. They may be any text, so they have no say in how
// its cells are parted.
pub fn lines_before_row(text: Str, is_wanted: fn(Row) -> Bool) -> Size? {
  lines = lines_of(text)
  for index in 0..lines.size {
    // Trying the line alone first saves a look at all the rest for each one.
    if first_row(lines[index..index + 1]) is some(alone) and is_wanted(alone) {
      if first_row(lines[index..]) is some(row) and is_wanted(row) { return index }
    }
  }

  none
}

fn first_row(lines: [Text]) -> Row? {
  line = try lines.first()
  if is_note(line) { return none }
  Row { line: 1, cells: split(line, separator_of(lines)) catch _ { return none } }
}

// The rows under the headings. Where spaces part the cells, a heading of two words would put every
// later heading over the wrong column.
pub fn Sheet.body(self) -> List<Row> {
  headings = @rows.first() else return []
  body = @rows[1..]
  if body.is_empty() {
    fail Unreadable { message: "There are headings, but nothing under them." }
  }

  if @is_split_at_spaces() and body.all(row => row.cells.size < headings.cells.size) {
    fail headings.problem("there are more headings than columns. Make each heading one word.")
  }

  body
}

// Spaces can't show which cell is blank, so a short row's later cells may have slid to the left.
pub fn Sheet.fault_in_spacing(self, row: Row, full_row: Row) -> Unreadable? {
  if not @is_split_at_spaces() or row.cells.size >= full_row.cells.size { return none }
  row.problem("a cell is blank, and spaces can't show which. Write NA in it.")
}

// "1,050" is 1.05 only if semicolons, or another of these numbers, show that commas are decimal.
pub fn Sheet.fault_in_commas(self, rows: [Row], columns: [Int]) -> Unreadable? {
  if @separator == ';' { return none }
  var first: Unreadable? = none
  for row in rows {
    for column in columns {
      cell = row.cell(column)
      if not cell.has(',') { continue }
      if not may_be_thousands(cell) { return none }
      first = first else row.problem(
        "“{cell}” could have a thousands comma or a decimal one. Remove it, or make it a point."
      )
    }
  }

  first
}

fn may_be_thousands(cell: Str) -> Bool {
  (before, after) = cell.cut(',')
  1 <= before.size <= 3 and before[0] is '1'..='9' and after?.size == 3
}

// The space matters, since a spreadsheet's #N/A is a cell that has to keep its place.
fn is_note(line: Str) -> Bool { line.trim().starts_with("# ") }

// A spreadsheet may quote a note, or have it in a later column. The line is tried alone, since a
// note's own commas mustn't have a say in how the other lines are parted.
fn note_in_cell(line: Str) -> Text? {
  if is_note(line) or not line.contains("# ") { return none }
  for separator in [csv.Separator('\t'), ';', ','] {
    cells = split(line, separator) catch _ { continue }
    if cells.filter(cell => not cell.is_empty()) is [only] and is_note(only) { return only }
  }

  none
}

pub fn has_notes_in_cells(text: Str) -> Bool {
  lines_of(text).any(line => note_in_cell(line) is not none)
}

// Commas come last, since they may be decimal commas. With none of these, spaces part the cells.
fn separator_of(pasted: [Text]) -> csv.Separator? {
  lines = pasted.filter(line => not is_note(line))
  if lines.any(line => line.has('\t')) { return '\t' }
  if (try lines.first_where(line => not line.is_blank())).has(';') { return ';' }
  if lines.any(line => line.has(',')) { ',' } else { none }
}

fn split(line: Str, separator: csv.Separator?) -> List<Text> {
  between = separator else return line.words().list().map(word => unquoted(unicode.trim(word)))
  strict = csv.repair(line, between, csv.Leniency { quotes: :allow_bare, trim_around_quotes: true })
  csv.rows(strict, between).flat_map(cells => cells.map(cell => Text(unicode.trim(cell))))
}

fn unquoted(word: Str) -> Text { word.strip_prefix("\"")?.strip_suffix("\"") else word }

// A row may leave off its last cells.
pub fn Row.cell(self, column: Int?) -> Str { @cells.get(column else return "") else "" }

// What to call a column, given the row of headings.
pub fn Row.column_title(self, column: Int) -> Text {
  if @cell(column).is_empty() { "column {column + 1} (no heading)" } else { "“{@cell(column)}”" }
}

pub fn Row.is_wider_than(self, count: Int) -> Bool {
  @cells.find_last_where(cell => not cell.is_empty()) is some(last) and last >= count
}

pub fn Row.problem(self, reason: Str) -> Unreadable {
  Unreadable { message: "Line {@line}: {reason}" }
}

// The words of a heading, so that "Weight (lb)" and "weight_lb" are alike.
pub fn words_of(heading: Str) -> List<Text> {
  var spaced = ""
  for c in heading.lower_ascii().chars {
    spaced.push_char(if c is 'a'..='z' | '0'..='9' { c } else { ' ' })
  }

  spaced.words().list().map(word => Text(word))
}

// The columns that have any of these headings, in the order of the names. A heading may also have
// the `extra` words, which have to suit it, or else "Weight no" would pass for a weight.
pub fn Row.columns_named(self, names: [Text], extra: [Text]) -> List<Int> {
  headings = @cells.map(cell => words_of(cell).filter(word => not extra.has(word)).join(" "))
  var found = List<Int>()
  for name in names {
    for column, heading in headings {
      if heading == name { found.push(column) }
    }
  }

  found
}

// These are the ways in which statistics programs and spreadsheets write that there's no value.
pub fn is_missing(cell: Str) -> Bool {
  cell.lower_ascii() is "" | "." | "-" | "na" | "n/a" | "#n/a"
}

// Reads a number with a decimal point or a decimal comma, rounded to the places that D has.
pub fn number<D: Decimal>(cell: Str) -> D? {
  D.from_float(try cell.replace(",", ".").to_float(), :half_up)
}
