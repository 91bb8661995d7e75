// Trials that an earlier version of the page saved, as they open on today's.
import test_tabs { BrowserTab, css }
import ../pages { exported, figures, lay_trial, names, open_stored, open_trial, tile }
import ../rules/earlier_files {
  before_blocks, before_filling, before_note_and_heading_rules, with_every_rule,
}
import ../rules/fixtures { at, pasted, plan_in_blocks, three_by_three }

with test_tabs

const second_pinned = `{"pin":[{"range":1,"column":2},1]}`

fn open_earlier(saved: Str, plan: Str = "", list: Str = "", repair: Str = "") -> BrowserTab {
  open_stored(earlier_files.filled_in(saved, plan, list, repair))
}

test "a list whose note was counted keeps its pin on the same grain, under a warning" {
  list =
    `time,weight,moisture / 9:01,20,15.5 / "# D not cut, too wet",, / 9:02,25,15.5 / 9:03,30,15.5`
  tab = open_earlier(
    before_note_and_heading_rules,
    plan: "A,B,C,D",
    list: list,
    repair: `{"pin":[{"range":1,"column":3},2]}`,
  )
  expect figures(tab) == "20.0 – 25.0 30.0" and names(tab, "[aria-label*=pinned]") == "R1C3"
  expect tab.count(css(".list-fault")) == 1

  // Another repair doesn't change how it's read.
  tab.click(css("#tile-1-1"))
  tab.click("Leave out")
  tab.reload()
  expect figures(tab) == "20.0 – 25.0 30.0" and tab.count(css(".list-fault")) == 1

  tab.click("Edit data")
  expect tab.has_text(css(".stale"), "have changed: Plot R1C3 is pinned to #3.")
  tab.click("Lay it on the field")
  expect figures(tab) == "20.0 25.0 30.0 –" and tab.count(css(".list-fault")) == 0
  expect tab.is_visible("Pins and repairs (1)")

  tab.click("Undo")
  expect figures(tab) == "20.0 – 25.0 30.0" and tab.count(css(".list-fault")) == 1
}

test "a list with a short line keeps its repair, under a warning" {
  list = "no weight moisture / 1 30 18.0 / 2    18.4 / 3 26 18.0 / 4 27 18.0"
  tab = open_earlier(
    before_note_and_heading_rules,
    plan: "A,A,B,B",
    list: list,
    repair: `{"pin":[{"range":1,"column":3},2]}`,
  )
  expect figures(tab) == "30.0 18.4 26.0 27.0" and names(tab, "[aria-label*=pinned]") == "R1C3"
  expect tab.count(css(".list-fault")) == 1

  tab.click("Edit data")
  expect tab.has_text(css(".paste p.danger"), "Line 3: a cell is blank")
  tab.type("Combine's list", pasted(list.replace("2    ", "2 NA ")))
  tab.click("Lay it on the field")
  expect figures(tab) == "30.0 – 26.0 27.0" and names(tab, "[aria-label*=pinned]") == "R1C3"
  expect tab.count(css(".list-fault")) == 0
}

test "a plan that was laid by its feet of row keeps its pin on the same plot, under a warning" {
  plan = each(
    "Range,Row (ft),Row,Variety / 1,35,1,A / 1,30,2,B",
    "Range,Row (ft),Variety / 1,35,A / 1,30,B",
  )
  tab = open_earlier(
    before_note_and_heading_rules,
    plan: plan,
    list: "20 15.5 / 30 15.5",
    repair: `{"pin":[{"range":1,"column":35},1]}`,
  )
  expect tab.attribute(css(".tile[aria-label*=pinned]"), "aria-label")
    == "Plot R1C35, A, #2: 30 lb at 15.5%, pinned"
  expect tab.count(css(".plan-fault")) == 1 and tab.count(css(".stray-repairs")) == 0

  tab.click("Edit data")
  tab.type("Field plan", "Range,Row (ft),Row,Variety\n1,35,1,A\n1,30,2,B")
  expect tab.has_text(css(".stale"), "have changed: Plot R1C35 is pinned to #2.")
  tab.click("Lay it on the field")
  expect names(tab, ".tile") == "R1C1 R1C2" and tab.count(css(".plan-fault")) == 0
}

test "a trial that reads as it did has no warning, and laying it again changes nothing" {
  plan = "Range No,Row,Row (ft),Variety,Variety ID / 1,1,35,A,7 / 1,2,30,B,8"
  tab = open_earlier(
    before_note_and_heading_rules,
    plan: plan,
    list: "# Dry / 20 15.5 / 30 15.5",
    repair: second_pinned,
  )
  expect tab.count(css(".plan-fault, .list-fault")) == 0
  tab.click("Edit data")
  tab.click("Lay it on the field")
  expect tab.is_disabled("Undo") and tab.is_visible("Pins and repairs (1)")
}

test "a saved trial whose plan would now be refused opens with its repairs, and a warning" {
  plan = "range,column,variety,Width (inches)\n1,1,Oak,100"
  tab = open_trial("12.7 20", made: [:pin(at(1), 0)], plan: plan)
  tab.click("Yield")

  // The plot is 5 m by 2.54 m.
  expect figures(tab) == "10.00" and tab.has_text(css(".plan-fault"), "needs mending")
  tab.click("Edit data")
  expect tab.is_visible("Its headings say inches, so change the units below.")
  tab.type("Field plan", "range,column,variety,Width (m)\n1,1,Oak,2.54")
  tab.click("Lay it on the field")
  expect figures(tab) == "10.00" and tab.count(css(".plan-fault")) == 0
  expect tab.is_visible("Pins and repairs (1)")
}

test "a saved trial whose list would now be refused opens with its repairs, and a warning" {
  tab = open_trial("Weight,Wt,Moisture / 10,11,20", made: [:pin(at(1), 0)], plan: "Oak")
  expect figures(tab) == "10.0" and tab.has_text(css(".list-fault"), "needs mending")
  tab.click("Edit data")
  tab.type("Combine's list", "Weight,Other,Moisture\n10,11,20")
  tab.click("Lay it on the field")
  expect tab.count(css(".list-fault")) == 0 and tab.is_visible("Pins and repairs (1)")
}

test "a trial that was saved with fractions for moistures opens with its repairs, and a warning" {
  tab = open_trial("24.6 0.182 / 0 0 / 25.1 0.19", made: [:pin(at(1), 0)], plan: "A,alley,B")
  expect figures(tab) == "24.6 0.0 25.1" and tab.is_visible("Pins and repairs (1)")
  expect tab.texts(css(".list-fault")).size == 1
  tab.click("Edit data")
  expect tab.has_text(css(".paste p.danger"), "Write 18.2 for 18.2%.")
}

test "a table that was saved as a map keeps its pins on their plots, until it's laid again" {
  plan = "Trial 2026,,\nrange,column,variety\n1,1,A\n1,2,B"
  tab = open_trial("10 20 / 12 20", made: [:pin(at(3), 1)], plan: plan)
  expect tab.count(css(".tile")) == 10 and tab.texts(css("#tile-1-3 .figure")) == ["12.0"]
  expect tab.has_text(css(".plan-fault"), "needs mending")

  tab.click("Edit data")
  expect tab.has_text(css(".stale"), "have changed: Plot R1C3 is pinned to #2.")
  tab.click("Lay it on the field")
  tab.reload()
  expect figures(tab) == "10.0 12.0" and tab.count(css(".plan-fault")) == 0
}

fn exported_blocks(tab: BrowserTab) -> Text {
  exported(tab, "Export plots").map(row => row.cell("Block")).join(",")
}

test "an older trial gains its blocks, and editing one keeps its pin" {
  set_time_limit(120s)
  tab = open_earlier(before_blocks, plan: plan_in_blocks(three_by_three))
  expect tab.is_visible("Pins and repairs (1)") and tab.count(css(".plan-fault")) == 0
  tab.click(tile("R1C6"))
  expect tab.texts(css(".inspector hgroup p")) == ["Range 1, column 6 · Block 2 · 10.0 m²"]

  // The last three plots are held back.
  expect exported_blocks(tab) == "1,1,1,2,2,2,3,3,3"
  comparison = ["Adjusted", "With the best", "LSD (0.05)", "CV (%)"]
  expect exported(tab, "Export varieties").map(row => row.cells(comparison)) == [
    "10.90|yes|1.53|3.5",
    "10.50|yes|1.53|3.5",
    "8.80|no|1.53|3.5",
  ]

  tab.click("Edit data")
  tab.type("Field plan", plan_in_blocks(three_by_three.replace("C2", "C1")))
  expect tab.count(css(".stale")) == 0
  tab.click("Lay it on the field")
  expect exported_blocks(tab) == "1,1,1,2,2,1,3,3,3"
  tab.click("Field")
  expect tab.is_visible("Pins and repairs (1)")
}

test "an older trial whose blocks would be refused opens as one block, under the warning" {
  set_time_limit(120s)
  tab = open_earlier(before_blocks, plan: plan_in_blocks(three_by_three.replace("B2", "B")))
  expect tab.is_visible("Pins and repairs (1)")
    and tab.has_text(css(".plan-fault"), "needs mending")
  expect exported_blocks(tab) == ",,,,,,,,"
}

test "a trial from before there was a box opens with its repairs, and with the box off" {
  set_time_limit(120s)
  tab = open_earlier(before_filling)
  expect tab.is_visible("Pins and repairs (1)")
  tab.click("Yields")
  expect not tab.is_checked("Fill in missing moistures")
  expect tab.is_visible("2 of 3 plots have yields · 1 missing")
}

const quoted_note = `time,weight,moisture / 9:01,20,15.5 / "# wet, lodged",, / 9:02,30,15.5`

test "a trial whose plan and list are both read the old way has both warnings, the plan's first" {
  tab = open_earlier(
    before_note_and_heading_rules,
    plan: "Range,Row (ft),Row,Variety / 1,35,1,A / 1,30,2,B / 1,32,3,C",
    list: quoted_note,
    repair: `{"pin":[{"range":1,"column":35},2]}`,
  )
  expect tab.texts(css("main > .alert")) == [
    "This trial's plan needs mending before you rely on its yields. Choose Edit data, and lay it on the field again.",
    "A note in this trial's list is counted as a weighing, so don't rely on its yields. Choose Edit data, and lay it on the field again.",
  ]

  tab.click("Yield")
  expect figures(tab) == "177.8 – 266.7" and names(tab, ".tile") == "R1C30 R1C32 R1C35"
  expect names(tab, "[aria-label$='no weight']") == "R1C32"
  expect names(tab, "[aria-label*=pinned]") == "R1C35"
}

test "a trial that needs all of today's rules is saved as it always was, and opens with no warning" {
  set_time_limit(120s)
  plan = "Trial 2026,,, / Range,Row (ft),Row,Variety / 1,35,1,A / 1,30,2,B"
  tab = lay_trial(plan, quoted_note)
  tab.click(tile("R1C2"))
  tab.click("Pin")
  expect tab.stored(:unsent, "trial")
    == earlier_files.filled_in(with_every_rule, plan, quoted_note, second_pinned)

  tab.reload()
  tab.click("Yield")
  expect tab.count(css("main > .alert")) == 0 and tab.texts(css(".notes p")) == ["wet, lodged"]
  expect figures(tab) == "177.8 266.7" and names(tab, "[aria-label*=pinned]") == "R1C2"
}

test "a list that's headed kg in a trial in pounds is read as pounds, under a warning" {
  tab = open_earlier(
    before_note_and_heading_rules,
    plan: "A,B",
    list: "Weight (kg),Moisture / 20,15.5 / 30,15.5",
    repair: second_pinned,
  )
  expect tab.texts(css("main > .alert")) == [
    "This trial's list needs mending before you rely on its yields. Choose Edit data to see why.",
  ]

  tab.click("Yield")
  expect figures(tab) == "177.8 266.7" and names(tab, "[aria-label*=pinned]") == "R1C2"
  tab.click("Edit data")
  expect tab.is_visible("Its headings say kg, so change the units below.")
}
