import random
import sim

fn list_in(text: Str) -> HarvestLog { read(text, none) }

fn problem(text: Str) -> Text {
  _ = list_in(text) catch e { return e.message }
  "none"
}

const two: List<Weighing> = [
  Weighing { weight: 31.2, moisture: 18.4 },
  Weighing { weight: -0.1, moisture: none },
]

test "a list reads alike from a spreadsheet, a CSV file or a printout" {
  text = each(
    "31.2\t18.4\n-0.1\t0\n",
    "31.2,18.4\r\n\r\n-0.1,\r\n",
    "31,2;18,4\r-0,1;0,0",
    "  31.2   18.4%\n -0.1\n",
    "31.20004, 18.399\n-0.1, NA",
  )
  expect list_in(text).weighings == two
}

test "headings pick the columns, and a test weight isn't taken for the weight" {
  text = "\u{feff}Seq,Test Weight,Moisture (%),Plot_Weight_lb\n1,56.1,18.4,31.2\n2,0,0,-0.1"
  expect list_in(text).weighings == two
}

test "a weighing with no reading keeps its place" {
  weighings = list_in("30,18\n#N/A,#N/A\n32,19").weighings
  expect weighings.map(it => it.weight) == [30, none, 32]
}

test "notes are kept, and take no place in the list" {
  log = list_in("# Dry; windy\n31.2,18.4\n  # Stopped\tfor fuel\n-0.1,0")
  expect log == HarvestLog { weighings: two, notes: ["Dry; windy", "Stopped\tfor fuel"] }
}

test "a line that can't be read is refused, since dropping it would shift every later plot" {
  expect problem("30,18\n\n3O.5,18") == "Line 3: “3O.5” isn't a plot's weight."
  expect problem("1e30,18") == "Line 1: “1e30” isn't a plot's weight."
  expect problem("30,100") == "Line 1: “100” isn't a moisture from 0 to 99%."
  expect problem("30,\"18") == "Line 1 has a quotation mark out of place."
  expect problem("1,30,18").starts_with("Line 1: there are more than 2 columns.")
  expect problem("weight,moisture\n31,2,18,4").starts_with("Line 2: there are more than 2")
  expect problem("weight,water\n30,18") == "Line 1: no column is headed “moisture”."
  expect problem("weight,moisture") == "There are headings, but nothing under them."
  expect problem("plot weight moisture\n30 18").starts_with("Line 1: there are more headings")
  expect problem(" \n") == "There are no weighings yet."
}

test "any text is read or refused" (text: Text) { expect not problem(text).is_empty() }

test "a counter isn't taken for the weight, nor the water's weight for the moisture" {
  headings = each("Weight no", "Weight ID", "Weight (lb/sq ft)", "Moisture (lb)")
  expect list_in("{headings},Weight,Moisture\n1,31.2,18.4\n2,-0.1,0").weighings == two
  expect problem("Weight no,Net lb,Moisture\n1,24,18") == "Line 1: no column is headed “weight”."
}

test "two columns that could each be the weight or the moisture are refused by name" {
  expect problem("Weight #,Wt (lb),Moisture\n1,24,18")
    == "Line 1: “Weight #” and “Wt (lb)” could each be the weight. Keep just one."
  expect problem("Weight,Moisture,MC\n24,18,19")
    == "Line 1: “Moisture” and “MC” could each be the moisture. Keep just one."
}

// A column that isn't the reading. It's a rival if its heading doesn't say so.
table Decoy      | heading: Str         | is_rival: Bool {
  counter        | "Weight No."         | false
  sample         | "Moisture ID"        | false
  test_weight    | "Test weight (lb)"   | false
  density        | "Mass (kg/m2)"       | false
  share          | "Weight (pct)"       | false
  water          | "H2O (lb)"           | false
  numbered       | "Wt #"               | true
  other_hopper   | "Plot weight (lb)"   | true
  other_moisture | "Grain moisture (%)" | true
}

test "whatever other columns a list has, and in any order, it gives its own readings or none" (
  decoys: List<Decoy>,
  seed: u64,
) {
  var columns: List<(Text, Text)> = [
    (sim.one_of(["Weight", "wet_weight_lbs", "Wt (kg)", "Mass"]), "31.2"),
    (sim.one_of(["Moisture", "MC (%)", "H2O percent"]), "18.4"),
  ]

  for decoy in decoys { columns.push((decoy.heading, "7")) }
  var rng = random.new(seed)
  rng.shuffle(edit columns)
  text = "{columns.map(it => it.0).join(",")}\n{columns.map(it => it.1).join(",")}"
  if decoys.any(decoy => decoy.is_rival) {
    expect problem(text).ends_with("Keep just one.")
  } else {
    expect list_in(text).weighings == two[..1]
  }
}

test "a printout's blank moisture isn't filled from the next column" {
  top = "Weight  Moisture  TestWt\n31.2    18.4      56.0\n"
  expect problem(top + "24.1              56.2").starts_with("Line 3: a cell is blank")
  expect list_in(top + each("-0.1", "-0.1    0", "-0.1    NA        56.2")).weighings == two
}

test "a thousands comma isn't taken for a decimal comma" {
  expect problem("980.5\t18.2\n1,020\t18.4").starts_with("Line 2: “1,020” could have")
  expect list_in(each("1,020\t18,4", "1,020;18")).weighings[0].weight == 1.02
}

const fractions_refused = "Every moisture is below 1, as a fraction would be. Write 18.2 for 18.2%."

test "moistures that are written as fractions are refused" {
  expect problem("24.6 0.182\n0 0\n25.1 0.19") == fractions_refused
  expect problem("24.6 18.2\n0.2 0.4\n25.1 19") == "none"
}

type Tenths = Int where 10 <= it <= 990

test "the same grain is read in percentages and refused in fractions, among any blanks" (
  first: Tenths,
  others: List<Tenths?>,
  seed: u64,
) {
  var samples: List<Tenths?> = [some(first)] + others
  var rng = random.new(seed)
  rng.shuffle(edit samples)
  (headings, point) = (sim.one_of(["", "Weight\tMoisture\n"]), sim.one_of([".", ","]))
  var percentages = Text(headings), fractions = Text(headings)
  for sample in samples {
    blank = sim.one_of(["0", "0.0", "NA", ""])
    percentages.add("24\t{sample.map(it => "{it / 10}{point}{it % 10}") else blank}\n")
    fractions.add("24\t{sample.map(it => "0{point}{it.zero_pad(3)}") else blank}\n")
  }

  expect list_in(percentages).weighings.map(it => it.moisture?.units)
    == samples.map(sample => sample.map(it => it * 10))
  expect problem(fractions) == fractions_refused
  expect from_sheet(sheet_of(fractions)).weighings.size == samples.size
}

test "a list with no moisture readings, or with one of 1%, has no fractions" {
  expect problem(each("24", "24 0\n25 NA", "24 0.99\n25 1")) == "none"
}

type Line = weighed | unweighed | remarked | note

const remarks: List<Text> = ["D not cut", "wet, lodged", "Dry; windy", `30" rows`, "24 18"]

// As a spreadsheet writes a cell, which may be quoted even where it needn't be.
fn as_cell(text: Str, separator: Str) -> Text {
  is_quoted = text.contains(separator) or text.has('"') or sim.one_of([false, true])
  if is_quoted { "\"{text.replace("\"", "\"\"")}\"" } else { text }
}

fn note_line(remark: Str, separator: Str) -> Text {
  (before, after) = (separator.repeat(sim.one_of([0, 1, 3])), separator.repeat(sim.one_of([0, 2])))
  "{before}{as_cell("# {remark}", separator)}{after}"
}

test "a line is a note just if it has nothing else, however a spreadsheet writes it" (
  lines: List<Line>,
) {
  separator = sim.one_of([",", ";", "\t", " "])
  var text = "", weights = List<Weight?>(), notes = List<Text>()
  if sim.one_of([false, true]) {
    notes.push(sim.one_of(remarks))
    text.add("{note_line(notes[0], separator)}\n")
  }

  text.add("time|weight|moisture|notes\n9:00|30|18|ok\n".replace("|", separator))
  weights.push(30)
  for line in lines {
    remark = sim.one_of(remarks)

    // Spaces would split a remark beside a weighing into cells.
    beside = if separator == " " { "#" } else { as_cell("# {remark}", separator) }
    written = match line {
      :weighed => "9:01|20|18|ok".replace("|", separator)
      :unweighed => "9:02|||".replace("|", separator)
      :remarked => "NA|NA|NA|{beside}".replace("|", separator)
      :note => note_line(remark, separator)
    }

    text.add("{written}\n")
    if line == :note {
      notes.push(remark)
    } else {
      weights.push(if line == :weighed { 20 } else { none })
    }
  }

  found = list_in(text)
  expect found.weighings.map(it => it.weight) == weights
  expect found.notes.size == notes.size

  // A line that begins with "# " is shown whole, with any blank cells after it.
  for index, note in notes {
    expect found.notes[index] == note or found.notes[index] == note + separator.repeat(2)
  }
}

test "a cell isn't a note without its space, or beside another" {
  line = each(",#N/A,,", `,,,"#3 wet"`, ",,,#", `"# D",,,"# wet"`, `"# lodged",20,18,"ok"`)
  found = list_in("time,weight,moisture,notes\n9:00,30,18\n{line}")
  expect found.weighings.size == 2 and found.notes == []
}

table Printed | cells: Str | is_short: Bool | has_grain: Bool {
  full        | "24 18"    | false          | true
  unsampled   | "24 NA"    | false          | true
  heavy       | "18.4"     | true           | true
  least       | "1"        | true           | true
  chaff       | "0.999"    | true           | false
  drift       | "-2"       | true           | false
  unweighed   | "NA"       | true           | false
}

test "between spaces, a list is refused just if a short line has grain, and at the first such" (
  drawn: List<Printed>,
) {
  has_headings = sim.one_of([false, true])
  lines = (if has_headings { [Printed.full] } else { [Printed.chaff] }) + drawn
  top = if has_headings { "# Dry\nweight moisture\n" } else { "# Dry\n\n" }
  text = top + lines.map(line => line.cells).join("\n")

  // A list of weights alone has no short line.
  refused = lines.find_where(line => line.is_short and line.has_grain)
  if refused is some(index) and lines.any(line => not line.is_short) {
    expect problem(text)
      == "Line {index + 3}: a cell is blank, and spaces can't show which. Write NA in it."
  } else {
    expect problem(text) == "none"
  }

  expect problem(text.replace("24 ", "24,").replace("weight ", "weight,")) == "none"
  expect from_sheet(sheet_of(text)).weighings.size == lines.size
}

test "a list is refused if its weight's heading names the other system" {
  text = "Weight (kg),Moisture\n11,18"
  expect read(text, :us) fails Unreadable {
    message: "Its headings say kg, so change the units below.",
  }

  expect read(text, :metric) == read(text, none)
}
