// Reads an export back, so that a test can pick its cells by their headings.
import csv

pub data ExportRow { headings: List<Text>, texts: List<Text> }

pub fn read(file: Str, separator: csv.Separator = ',') -> List<ExportRow> {
  rows = csv.rows(file, separator)
  expect rows.all(row => row.size == rows[0].size)
  rows[1..].map(texts => ExportRow { headings: rows[0], texts })
}

// The heading's unit can be left off, as in "Yield".
pub fn ExportRow.cell(self, heading: Str) -> Text {
  column = @headings.find_where(it => it == heading or it.starts_with("{heading} ("))
  @texts[column else panic("the export has that heading")]
}

// These cells, with "|" between them.
pub fn ExportRow.cells(self, headings: [Str]) -> Text {
  headings.map(heading => @cell(heading)).join("|")
}
