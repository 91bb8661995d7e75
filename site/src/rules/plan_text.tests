import random
import sim
import ./earlier_trials
import ./fixtures { pasted, plan_in_blocks, three_by_three }
import ./trial { Trial }

fn plan_in(text: Str) -> Plan { read(text, :us).plan }

fn as_saved_earlier(text: Str) -> Plan { earlier_trials.read_plan(Trial { plan_text: text }) }

fn problem(text: Str) -> Text {
  _ = plan_in(text) catch e { return e.message }
  "none"
}

test "a table gives each plot its place, its variety and any size of its own" {
  plan = plan_in("Plot,Range,Column,Hybrid,Length (ft)\n101,1,2,\"Oak, late\",15\n,2,2,Alley\n")
  expect plan.cells.keys() == [Spot { range: 1, column: 2 }, Spot { range: 2, column: 2 }]
  expect plan.cells.values() == [
    Cell { kind: :plot, name: "101", variety: "Oak, late", length: 15 },
    Cell { kind: :alley, name: "R2C2" },
  ]
}

test "a row is a column beside a range, and a range beside a column" {
  text = each("row,range,variety\n7,3,A", "column,row,variety\n7,3,A")
  expect plan_in(text).cells.keys() == [Spot { range: 3, column: 7 }]
}

test "a map has range 1 at the bottom, and no cell where it's blank" {
  plan = plan_in("A\t\tborder\n-\tB")
  expect plan.cells.values().map(cell => cell.title())
    == ["plot R2C1", "border R2C3", "alley R1C1", "plot R1C2"]
}

test "numbers that aren't in use leave no gap" {
  plan = plan_in("range,column,variety\n30,5,A\n10,1,B\n10,3,C")
  expect plan.offsets(Spot { range: 30, column: 5 }) == (2, 1)
}

test "a variety is the same in any case" {
  expect plan_in("Élan,ÉLAN,Elm").cells.values().map(cell => cell.variety)
    == ["Élan", "Élan", "Elm"]
}

test "a plan that can't be trusted is refused, with its line" {
  headings = "range,column,variety,area\n"
  expect problem(headings + "1,1,A\n1,1,B") == "Line 3: range 1, column 1 is already taken."
  expect problem(headings + "1,x,A") == "Line 2: “x” isn't the number of a range or a column."
  expect problem(headings + "1,1,") == "Line 2: give a variety, or write “alley” or “border”."
  expect problem(headings + "1,1,A,0") == "Line 2: “0” isn't a plot's size under “area”."
  expect problem("plot,variety\n1,A") == "Line 1: no column is headed “range”."
  expect problem("row,variety\n1,A") == "Line 1: no column is headed “column”."
  expect problem("- border") == "The plan has only alleys and borders."
  expect problem("") == "There's no plan yet."
}

test "every size's unit has to be of the trial's system" {
  expect problem("range,column,variety,length (ft),width (m)\n1,1,A,9,2")
    == "Its headings say m, so change the units below."
  expect read("range,column,variety,area (ac)\n1,1,A,0.002", :metric) fails Unreadable {
    message: "Its headings say acres, so change the units below.",
  }
}

test "a name that's split in two is refused, and isn't cut short" {
  text = each("range column variety\n1 1 Amber 104", "range,column,variety\n1,1,Oak, late")
  expect problem(text).starts_with("Line 2: there are more cells than headings.")
}

test "a map whose top range has one plot is still split at its commas" {
  expect plan_in("Amber 104\nB,C").cells.values().map(cell => cell.variety)
    == ["Amber 104", "B", "C"]
}

test "a title that mentions the headings isn't taken for them" {
  text = "Hybrid by range and column\nrange,column,variety\n3,7,A"
  expect plan_in(text).cells.keys() == [Spot { range: 3, column: 7 }]
}

test "a faulty table under a title is refused, with its line in the paste" {
  top = "Trial 2026,,\nrange,column,variety\n"
  expect problem(top + "1,1,A\n1,1,B") == "Line 4: range 1, column 1 is already taken."
  expect problem(top + "1,1,\"A") == "Line 3 has a quotation mark out of place."
  expect problem(top) == "There are headings, but nothing under them."
}

test "any text is read or refused" (text: Text) { expect not problem(text).is_empty() }

test "a printout's blank length isn't filled from the width" {
  top = "range column variety length width\n1     1      A       17     5\n"
  expect problem(top + "1     2      B              5").starts_with("Line 3: a cell is blank")
  expect problem(top + each("1 2 B", "1 2 B NA 5", "1 2 alley 3")) == "none"
}

test "an area's thousands comma isn't taken for a decimal comma" {
  top = "range,column,variety,area\n1,1,A,950\n"
  expect problem(top + `1,2,B,"1,050"`).starts_with("Line 3: “1,050” could have")
}

test "an inch mark or a space before a quoted name doesn't stop a plan" {
  text = each(
    "range\tcolumn\tvariety\tWidth (\")\n1\t1\tOak, late\t60",
    "range, column, variety, Width (\")\n1, 1, \"Oak, late\", 60",
  )
  expect plan_in(text).cells.values().map(cell => (cell.variety, cell.width)) == [("Oak, late", 5)]
}

test "a quoted border is a border where spaces part the cells" {
  text = "\"range\" \"column\" \"variety\"\n1 1 \"Oak\"\n1 2 \"border\""
  expect plan_in(text).cells.values().map(cell => (cell.kind, cell.variety))
    == [(:plot, "Oak"), (:border, "")]
}

test "a plan reads the same with any separator, whichever cells are quoted" (quoted: List<Bool>) {
  separator = each(",", ", ", ";", "\t", " ")
  plain = "plot range column variety length\n101 1 1 Oak 15\nNA 1 2 alley 3\n103 1 3 border 15"
  var text = "", count = 0
  for line in plain.lines() {
    var cells = List<Text>()
    for word in line.words() {
      cells.push(if quoted.get(count) == true { "\"{word}\"" } else { word })
      count += 1
    }

    text.add("{cells.join(separator)}\n")
  }

  expect plan_in(text) == plan_in(plain)
}

test "names that look the same are one variety" {
  other = each("Élan  104", "Élan\u{a0}104", "E\u{301}lan 104")
  expect plan_in("Élan 104,{other}").cells.values().all(cell => cell.variety == "Élan 104")
}

table Word | ways: List<Text> {
  elan     | ["Élan", "ÉLAN", "E\u{301}lan"]
  plain    | ["Elan", "elan"]
  number   | ["104"]
}

fn typed(name: [Word]) -> Text {
  var text = ""
  for word in name {
    text.add(sim.one_of(word.ways) + sim.one_of([" ", "  ", "\u{a0}", "\u{202f}"]))
  }

  text
}

test "two plots share a variety just if their names have the same words, however they're typed" (
  a: List<Word>,
  b: List<Word>,
) {
  (one, other) = ([Word.elan] + a, [Word.elan] + each(a, b))
  cells = plan_in("{typed(one)},{typed(other)}").cells.values()
  expect (cells[0].variety == cells[1].variety) == (one == other)
}

fn blocks_in(plan: Plan) -> Text {
  plan.cells.values().map(cell => cell.block else "-").join(" ")
}

test "of several columns for the blocks, the first in the list is used, wherever it stands" {
  names: List<Text> = ["REP", "Replicate", "replication", "Block"]
  first = each(0..4)
  headings = (if each(false, true) { names[first..].reversed() } else { names[first..] }).join(",")
  found = read("range,column,variety,{headings}\n1,1,A,{headings}", :us)
  expect blocks_in(found.plan) == names[first]
  expect found.usage?.unused.sorted() == names[first + 1..].map(name => "“{name}”").sorted()
}

test "blocks are told apart as varieties are, and only plots have them" {
  plan = plan_in(
    "range,column,variety,block\n1,1,border,NORTH\n1,2,A,North\n1,3,alley,\n1,4,B,north\n1,5,north,1\n1,6,B,01\n1,7,border,9"
  )
  expect blocks_in(plan) == "- North - North 1 01 -" and plan.block_count() == 3
  expect plan.cells.values()[4].variety == "north"
}

test "a plan in which only some plots have a block is refused at the first without" {
  blank = each("", "NA", "na", "#N/A")
  text = plan_in_blocks(three_by_three.replace("B2", "B{blank}").replace("A3", each("A3", "A")))
  expect problem(text) == "Line 6: this plot has no block. Give one to every plot, or to none."
  expect problem("Trial 2026\n{plan_in_blocks("A{blank} B1")}").starts_with("Line 3: this plot")

  // One that was saved is one block.
  expect as_saved_earlier(text).cells.all((_, cell) => cell.block is none)
}

test "a plan in which no plot has a block is one block" {
  plan = plan_in(each("A B", plan_in_blocks("A BNA"), plan_in_blocks("A B") + "\n1,3,border,2"))
  expect plan.block_count() == 1 and plan.cells.all((_, cell) => cell.block is none)
}

test "a printout's blank block isn't filled from the next column" {
  top = "range column variety rep stand\n1 1 A 1 34\n"
  expect problem(top + "1 2 B 35").starts_with("Line 3: a cell is blank")
  expect blocks_in(as_saved_earlier(top + "1 2 B 35")) == "- -"
  expect problem(top + each("1 2 B 2 NA", "1 2 alley 3")) == "none"
}

table Role | names: List<Text>                            | cell: Str {
  range    | ["Range"]                                    | "3"
  column   | ["Column", "Col", "Pass", "Row"]             | "4"
  variety  | ["Variety", "Hybrid", "Genotype", "Treatment", "Name", "Entry"] | "Oak"
  plot     | ["Plot", "Plot number"]                      | "101"
  block    | ["Rep", "Replicate", "Replication", "Block"] | "North"
}

const numberings: List<Text> = [" No", " no.", "_ID", " #"]

const unit_endings: List<Text> = [
  " (ft)",
  "_feet",
  " [m]",
  " (sq ft)",
  " m2",
  " (')",
  " (\u{2033})",
  " (%)",
  " No (ft)",
]

test "a plan reads the same among any headings that give way to its own, in any order" (
  decoys: List<Role>,
  seed: u64,
) {
  var columns = List<(Text, Text)>()
  for role in Role.all {
    rank = Sim.below(role.names.size)
    is_plain = sim.one_of([true, false])
    columns.push((role.names[rank] + if is_plain { "" } else { sim.one_of(numberings) }, role.cell))

    var losers = role.names[rank + 1..] + [sim.one_of(role.names) + sim.one_of(unit_endings)]
    if is_plain {
      losers.push(role.names[rank] + sim.one_of(numberings + [" (м)"]))
    }

    for _ in 0..decoys.count(decoy => decoy == role) { columns.push((sim.one_of(losers), "7")) }
  }

  var rng = random.new(seed)
  rng.shuffle(edit columns)
  text = "{columns.map(it => it.0).join(",")}\n{columns.map(it => it.1).join(",")}"
  plan = plan_in(text)
  expect plan.cells.keys() == [Spot { range: 3, column: 4 }]
  expect plan.cells.values() == [Cell { kind: :plot, name: "101", variety: "Oak", block: "North" }]

  // A trial is read the old way unless it's flagged, so any plan that would differ has to be.
  trial = earlier_trials.under_todays_rules(Trial { plan_text: text })
  expect earlier_trials.read_plan(trial) == plan
}

test "a table whose place or variety has a unit is refused, and isn't taken for a map" {
  unit = unit_endings[each(0..unit_endings.size)]
  (headings, lacking) = each(
    ("Range*,Column,Variety", "range"),
    ("Range,Row*,Variety", "column"),
    ("Range*,Row,Variety", "column"),
    ("Range,Column,Entry*", "variety"),
    ("Row*,Col*,Hybrid", "range"),
  )
  (title, line) = each(("", 1), ("Trial 2026\n", 2))
  expect problem("{title}{headings.replace("*", unit)}\n1,1,A")
    == "Line {line}: no column is headed “{lacking}”."
}

test "a quoted note isn't a note in a plan" {
  expect problem(pasted(`range,column,variety / 1,1,A / "# wet, lodged",, / 1,2,B`))
    == "Line 3: “# wet, lodged” isn't the number of a range or a column."
}

test "a plan is refused for its units before it is for a missing block" {
  plan = pasted("range,column,variety,rep,Length (m) / 1,1,A,1,5 / 1,2,B,,5")
  expect problem(plan) == "Its headings say m, so change the units below."
  expect problem(plan.replace("(m)", "(ft)")).starts_with("Line 3: this plot has no block.")
}
