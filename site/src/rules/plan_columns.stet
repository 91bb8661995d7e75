// Which column of a plan's table gives what. Those that give sizes are found in sizes.stet.
import ./grain { Units }
import ./plan { kind_of }
import ./sheet { Row, Unreadable }
import ./sizes { SizeColumn }

// `sizes` can have several for one dimension, which is a fault.
pub data Columns {
  range: Int,
  column: Int,
  variety: Int,
  name: Int?,
  block: Int?,
  sizes: List<SizeColumn>,
}

pub fn Columns.is_plot(self, row: Row) -> Bool { kind_of(row.cell(@variety)) == :plot }

pub fn Columns.gives_block(self, row: Row) -> Bool {
  not sheet.is_missing(row.cell(@block)) and @is_plot(row)
}

// Of several headings for one column, the first in its list is used.
pub const range_names: List<Text> = ["range", "row"]

pub const variety_names: List<Text> = [
  "variety", "hybrid", "genotype", "treatment", "name", "entry",
]

pub const plot_names: List<Text> = ["plot", "plot number"]
pub const block_names: List<Text> = ["rep", "replicate", "replication", "block"]

// Some stations say range and row, and others row and column.
pub fn column_names(has_range: Bool) -> List<Text> {
  if has_range { ["column", "col", "pass", "row"] } else { ["column", "col", "pass"] }
}

// The words that can stand beside a name, as in "Variety No" and "Row (ft)".
pub const id_words: List<Text> = ["no", "id"]
pub const id_and_unit_words: List<Text> = id_words + ["ft", "feet", "m", "sq", "sqft", "ft2", "m2"]

pub fn choose(headings: Row, units: Units) -> Columns {
  has_range = best_column(headings, ["range"]) is not none
  Columns {
    range: best_column(headings, range_names) else fail lacks(headings, "range"),
    column: best_column(headings, column_names(has_range)) else fail lacks(headings, "column"),
    variety: best_column(headings, variety_names) else fail lacks(headings, "variety"),
    name: best_column(headings, plot_names),
    block: best_column(headings, block_names),
    sizes: sizes.columns_in(headings, units),
  }
}

// The column that has the earliest of these names, with no unit. A plain heading comes first.
fn best_column(headings: Row, names: [Text]) -> Int? {
  for name in names {
    found = headings.columns_named([name], id_words)
      .filter(column => not sizes.has_unit_sign(headings.cell(column)))
    if found.is_empty() { continue }
    return found.first_where(column => is_plain(headings.cell(column))) else found[0]
  }

  none
}

// A "#" means "No", and what's in another script could mean anything.
fn is_plain(heading: Str) -> Bool {
  not sheet.words_of(heading).any(word => id_words.has(word))
    and not heading.has('#')
    and heading.bytes.is_ascii()
}

fn lacks(headings: Row, name: Str) -> Unreadable {
  headings.problem("no column is headed “{name}”.")
}

pub fn has_needed_headings(row: Row) -> Bool {
  mentions(row, range_names)
    and mentions(row, column_names(mentions(row, ["range"])))
    and mentions(row, variety_names)
}

pub fn has_any_heading(row: Row) -> Bool {
  mentions(row, ["plot", "range", "row", "column", "variety"])
}

// "Row (ft)" gives no column, but it still shows that its line is a table's headings.
fn mentions(row: Row, names: [Text]) -> Bool {
  not row.columns_named(names, id_and_unit_words).is_empty()
}
