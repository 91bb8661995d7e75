// Which of a plan's headings give the plots' sizes, and in what unit.
import ./grain { Units }
import ./plan { PlotSize, Trillionths }
import ./sheet { Row }

pub type Dimension = length | width | area

// `extent` counts tenths of a millimeter, or squares of that side, so that every ratio is exact.
pub table Unit | system: Units | label: Str | extent: Int {
  inch         | :us           | "inches"   | 254
  foot         | :us           | "ft"       | 3048
  square_foot  | :us           | "ft"       | 3048 * 3048
  acre         | :us           | "acres"    | 43_560 * 3048 * 3048
  meter        | :metric       | "m"        | 10_000
  square_meter | :metric       | "m"        | 10_000 * 10_000
  hectare      | :metric       | "hectares" | 10_000 * 10_000 * 10_000
}

// The unit that a trial works in, and that a heading means if it names none.
table usual_unit(units: Units, dimension: Dimension) -> Unit {
  :us     | :area => :square_foot
  :us     | _     => :foot
  :metric | :area => :square_meter
  :metric | _     => :meter
}

pub data SizeColumn { index: Int, dimension: Dimension, unit: Unit }

pub fn columns_in(headings: Row, units: Units) -> List<SizeColumn> {
  var found = List<SizeColumn>()
  for index, heading in headings.cells {
    words = telling_words(heading)
    [dimension] = words.filter_map(word => Dimension.from_name(word)) else continue
    unit = match words.filter(word => word != dimension.name).join("") {
      "" => usual_unit(units, dimension)
      "sq" if dimension == :area => usual_unit(units, dimension)
      name => unit_named(dimension, name) else continue
    }

    found.push(SizeColumn { index, dimension, unit })
  }

  found
}

// A heading's words in their short forms, once each, without those that any size's heading may
// have.
fn telling_words(heading: Str) -> List<Text> {
  var words = List<Text>()
  for written in sheet.words_of(with_signs_spelled(heading)) {
    word = match written {
      "plot" | "harvest" | "harvested" => continue
      "foot" | "feet" => "ft"
      "meter" | "meters" | "metre" | "metres" => "m"
      "square" | "squared" => "sq"
      else => written
    }

    if not words.has(word) { words.push(word) }
  }

  words
}

const signs: List<(Text, Text)> = [
  ("%", "percent"), ("''", "in"), ("\"", "in"), ("”", "in"), ("\u{2033}", "in"), ("'", "ft"),
  ("’", "ft"), ("\u{2032}", "ft"),
]

// A sign that was dropped as punctuation would leave a heading that seems to have no unit.
fn with_signs_spelled(heading: Str) -> Text {
  is_quoted = heading.starts_with("\"") or heading.starts_with("'") or heading.starts_with("“")
  if is_quoted { return heading }
  var spelled: Text = heading
  for (sign, word) in signs { spelled = spelled.replace(sign, " {word} ") }
  spelled
}

pub fn has_unit_sign(heading: Str) -> Bool { with_signs_spelled(heading) != heading }

// "ft²" arrives here as "ft".
table unit_named(dimension: Dimension, name: Str) -> Unit? {
  :length or :width | "in" or "ins" or "inch" or "inches"       => :inch
  :length or :width | "ft"                                      => :foot
  :length or :width | "m"                                       => :meter
  :area             | "sqft" or "ftsq" or "ft2" or "ft" or "sf" => :square_foot
  :area             | "ac" or "acre" or "acres"                 => :acre
  :area             | "sqm" or "msq" or "m2" or "m"             => :square_meter
  :area             | "ha" or "hectare" or "hectares"           => :hectare
  _                 | _                                         => none
}

// Gives a cell's size in the trial's own feet or meters, whatever unit its column is in.
pub fn SizeColumn.convert(self, cell: Str, units: Units) -> PlotSize? {
  written = try sheet.number<Trillionths>(cell)
  PlotSize.of(try written.mul_div(@unit.extent, usual_unit(units, @dimension).extent, :half_up))
}
