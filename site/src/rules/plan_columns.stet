// Which column of a plan's table gives what.
import ./plan { kind_of }
import ./sheet { Row, Unreadable }
import ./sizes { SizeColumn }

pub data Columns {
  range: Int,
  column: Int,
  variety: Int,
  name: Int?,
  block: Int?,
  sizes: List<SizeColumn> = [],
}

pub fn Columns.is_plot(self, row: Row) -> Bool { kind_of(row.cell(@variety)) == :plot }

pub fn Columns.gives_block(self, row: Row) -> Bool {
  not sheet.is_missing(row.cell(@block)) and @is_plot(row)
}

// A `loose` match takes the first heading that fits, even "Row (ft)" or "Variety No". It tells a
// table from a map, and reads a trial that was saved with its columns chosen that way.
pub type Matching = strict | loose

pub fn columns_of(headings: Row, matching: Matching) -> Columns {
  // Some stations say range and row, and others row and column.
  has_range = column_for(headings, ["range"], matching) is not none
  column_names = ["column", "col", "pass", if has_range { "row" } else { "col" }]
  variety_names = ["variety", "hybrid", "genotype", "treatment", "name", "entry"]
  block_names = ["rep", "replicate", "replication", "block"]

  Columns {
    range: column_for(headings, ["range", "row"], matching) else fail lacks(headings, "range"),
    column: column_for(headings, column_names, matching) else fail lacks(headings, "column"),
    variety: column_for(headings, variety_names, matching) else fail lacks(headings, "variety"),
    name: column_for(headings, ["plot", "plot number"], matching, loose_words: sheet.id_words),
    block: column_for(headings, block_names, matching, loose_words: sheet.id_words),
  }
}

// The column that has the earliest of these headings, with no unit.
fn column_for(
  headings: Row,
  names: [Str],
  matching: Matching,
  loose_words: [Text] = sheet.plan_words,
) -> Int? {
  if matching == :loose { return headings.columns_named(names, loose_words).first() }
  for name in names {
    found = headings.columns_named([name], sheet.id_words)
      .filter(column => not sizes.has_unit_sign(headings.cell(column)))
    if found.is_empty() { continue }
    return found.first_where(column => says_only(headings.cell(column), name)) else found[0]
  }

  none
}

// A "#" means "No", and what's in another script could mean anything.
fn says_only(heading: Str, name: Str) -> Bool {
  sheet.words_of(heading).join(" ") == name and not heading.has('#') and heading.bytes.is_ascii()
}

fn lacks(headings: Row, name: Str) -> Unreadable {
  headings.problem("no column is headed “{name}”.")
}
