import test_tabs { BrowserTab, css, open_tab }
import ../pages { clean_log, exported, figures, open_trial, paste_trial, ranking }
import ../rules/fixtures { at, pasted }
import ../rules/plan { Spot }

with test_tabs

test "a new trial is pasted, and starts with none of the sample's pins" {
  tab = open_tab("/")
  tab.click("New trial")
  tab.type("Combine's list", "28 15.5\n0 0\n30 25")
  expect tab.is_disabled("Lay it on the field")
  tab.type("Field plan", "Ash alley Oak")
  expect tab.texts(css(".paste p")) == [
    "3 weighings, starting with 28 lb at 15.5%.",
    "1 range by 3 columns: 2 plots in 1 block, 1 alley, 0 borders.",
  ]
  expect tab.has_text(css(".data-form"), "Leave off a map's edge labels")
  tab.type("Plot length (ft)", "20")
  tab.click("Lay it on the field")
  tab.click("Yield")

  // 28 lb is half a bushel, and a plot is 1/435.6 acre. The wet one shrinks by 75/84.5.
  expect figures(tab) == "217.8 – 207.1"
  expect tab.is_visible("Pins and repairs (0)")
  tab.click("Undo")
  expect tab.is_visible("Pins and repairs (5)")
}

test "a bad line or a blank number stops the form" {
  tab = open_trial(clean_log)
  tab.click("Edit data")
  tab.type("Plot width (m)", each("", "0"))
  expect tab.is_disabled("Lay it on the field")
  tab.type("Plot width (m)", "2")
  expect not tab.is_disabled("Lay it on the field")
  tab.type("Combine's list", "10 20\nERR 0")
  expect tab.is_visible("Line 2: “ERR” isn't a plot's weight.")
  expect tab.is_disabled("Lay it on the field")
}

test "kilograms aren't taken for pounds, nor feet for meters" {
  tab = open_trial(clean_log)
  tab.click("Edit data")
  tab.type("Combine's list", "weight_lb,moisture\n9,20")
  expect tab.is_visible("Its headings say lb, so change the units below.")
  tab.type("Units", "Pounds, feet and bu/ac")
  expect tab.is_visible("1 weighing, starting with 9 lb at 20.0%.")
  expect tab.value("Plot length (ft)") == "" and tab.is_disabled("Lay it on the field")
}

test "the settings change every yield, and keep the pins" {
  tab = open_trial(clean_log, made: [:pin(at(1), 0)])
  tab.click("Edit data")
  tab.type("Standard moisture (%)", "0")
  tab.type("Plot width (m)", "4")
  tab.type("Empty under (kg)", "5")
  tab.click("Lay it on the field")
  tab.click("Yield")
  expect figures(tab) == "4.00 – 4.80 4.40 – 2.80 5.00 – –"
  expect tab.is_visible("Pins and repairs (1)")
}

test "an edit that would shift a pin names it first, and then removes it" {
  tab = open_trial(clean_log, made: [:pin(at(1), 0), :pin(at(3), 6)])
  tab.click("Edit data")
  tab.type("Combine's list", pasted(clean_log.replace(" / 12 20", "")))
  expect tab.has_text(css(".stale"), "have changed: Plot 103 is pinned to #7.")
  tab.click("Lay it on the field")
  expect tab.is_visible("Pins and repairs (1)")
}

test "such a pin is named even while the list is refused for its units" {
  tab = open_trial("10 20 / 12 20", made: [:pin(at(2), 1)], plan: "Oak Ash")
  tab.click("Edit data")
  tab.type("Combine's list", pasted("Weight (lb),Moisture / 22,20 / 26,20"))
  expect tab.is_visible("Its headings say lb, so change the units below.")
  expect tab.has_text(css(".stale"), "have changed: Plot R1C2 is pinned to #2.")
}

test "a pinned alley doesn't take another's weighing, though the list keeps its length" {
  alley = Spot { range: 2, column: 2 }
  tab = open_trial("10 20 / 0 / 12 20 / 11 20 / 0 / 8 30 / 12.5 20 / 0 / 4.5 20", made: [
    :pin(at(1), 0),
    :pin(alley, 4),
  ])
  tab.click("Edit data")
  tab.type("Combine's list", pasted("10 20 / 11 20 / 0 / 8 30 / 0 / 12.5 20 / 0 / 4.5 20 / 9 20"))
  expect tab.has_text(css(".stale"), "have changed: Alley R2C2 is pinned to #5.")
  tab.click("Lay it on the field")
  expect tab.is_visible("Pins and repairs (1)")
}

test "mending a list that couldn't be read doesn't shift its pins" {
  tab = open_trial("10 20 / ERR / 12 20 / 11 20", made: [:pin(at(2), 2)], plan: "Oak Ash Elm")
  tab.click("Edit data")
  tab.type("Combine's list", "10 20\n12 20\n11 20")
  expect tab.texts(css(".stale")).size == 1
  expect tab.has_text(css(".stale"), "Range 1, column 2 is pinned to #3.")
  tab.click("Lay it on the field")
  expect tab.is_visible("Pins and repairs (0)") and figures(tab) == "10.0 12.0 11.0"
}

test "whichever line of a saved list is damaged, a pin that outlasts its deletion keeps its weight" {
  set_time_limit(120s)
  (damaged, pinned) = (each(0..3), each(0..3))
  var lines: List<Text> = ["10 20", "11 20", "12 20"]
  lines[damaged] = "ERR"
  tab = open_trial(lines.join(" / "), made: [:pin(at(1), pinned)], plan: "Oak Ash")
  tab.click("Edit data")
  tab.type("Combine's list", lines.filter(line => line != "ERR").join("\n"))
  is_named = tab.count(css(".stale")) == 1
  tab.click("Lay it on the field")
  expect tab.is_visible("Pins and repairs (0)") == is_named
  expect is_named or figures(tab).starts_with("{10 + pinned}.0")
}

test "Escape asks before it throws a paste away" {
  tab = open_trial(clean_log)
  tab.click("Edit data")
  tab.type("Combine's list", "1 2")
  tab.press("escape")
  tab.click("Keep editing")
  expect tab.value("Combine's list") == "1 2"
  tab.click("Cancel")
  tab.click("Discard")
  expect tab.is_disabled("Undo") and tab.count(css(".data-form")) == 0
}

test "a reload asks before it throws a paste away" {
  tab = open_trial(clean_log)
  tab.click("New trial")
  tab.type("Combine's list", "1 2")
  tab.reload()
  expect tab.browser_messages() == ["Leave site?"]
}

test "the form warns before it undoes another tab's correction" {
  tab = open_trial(clean_log)
  tab.click("Edit data")
  other = open_tab("/")
  other.click("Edit data")
  other.type("Combine's list", pasted(clean_log.replace("10 20", "19 20")))
  other.click("Lay it on the field")
  expect tab.count(css(".outdated")) == 1
  tab.click("Cancel")
  expect tab.count(css(".data-form")) == 0 and figures(tab).starts_with("19.0")
}

// Each thing that can be entered, and then none at all.
const entries: List<(Text, Text)?> = [
  ("Trial's name", "Low field"), ("Combine's list", "1 2"), ("Field plan", "Ash"),
  ("Plot length (m)", "6"), ("Plot width (m)", "3"), ("Standard moisture (%)", "14"),
  ("Empty under (kg)", "2"), none,
]

test "a reload asks just if something was entered, in any field of either form" {
  set_time_limit(120s)
  entry = entries[each(0..entries.size)]
  tab = open_trial(clean_log)
  tab.click(each("New trial", "Edit data"))
  if entry is some((field, text)) { tab.type(field, text) }
  tab.reload()
  expect tab.browser_messages().is_empty() == (entry is none)
}

test "the form warns just if it would undo what another tab did" {
  set_time_limit(120s)
  entry = entries[each(0..entries.size)]
  (tab, other) = (open_trial(clean_log), open_tab("/"))
  tab.click("Edit data")
  other.type("Starting corner", "Top left")
  other.click("Edit data")
  if entry is some((field, text)) { other.type(field, text) }
  other.click("Lay it on the field")

  (theirs, is_warned) = (other.stored(:unsent, "trial"), tab.count(css(".outdated")) == 1)
  tab.click("Lay it on the field")
  expect is_warned == (tab.stored(:unsent, "trial") != theirs) and is_warned == (entry is not none)
}

test "a file can be dropped in place of a paste" {
  tab = open_trial(clean_log)
  tab.click("New trial")
  tab.add_file("log.csv", "text/csv", "9,20".bytes)
  tab.drop_files("Combine's list", ["log.csv"])
  expect tab.value("Combine's list") == "9,20"
}

fn oak_and_ash(headings: Str, oak: Str, ash: Str) -> Text {
  "Range,Column,Variety,{headings}\n1,1,Oak,{oak}\n1,2,Ash,{ash}"
}

const two_weighings = "24 15.5 / 16 15.5"

fn said_of_plan(tab: BrowserTab) -> List<Text> { tab.texts(css(".paste p"))[1..] }

// Each variety's name, rank and yield.
fn lay_and_rank(tab: BrowserTab) -> List<Text> {
  tab.click("Lay it on the field")
  ranking(tab)
}

test "a smaller plot is judged by its own size" {
  set_time_limit(120s)
  tab = paste_trial(
    each(
      oak_and_ash("Area (square feet)", "87.5", "50"),
      oak_and_ash("Harvest Length (ft)", "17.5", "10"),
    ),
    two_weighings,
  )
  expect lay_and_rank(tab) == ["Ash 1 248.9", "Oak 2 213.4"]
}

test "an area in acres loses no digits" {
  set_time_limit(120s)
  tab = paste_trial(oak_and_ash("Plot Area (ac)", "0.002", "0.00125"), two_weighings)
  expect lay_and_rank(tab) == ["Ash 1 228.6", "Oak 2 214.3"]
  expect exported(tab, "Export plots").map(row => row.cell("Area (sq ft)")) == ["87.12", "54.45"]
}

test "a width can be in inches" {
  set_time_limit(120s)
  tab = paste_trial(oak_and_ash("Width (in)", "60", "120"), two_weighings)
  expect lay_and_rank(tab) == ["Oak 1 213.4", "Ash 2 71.1"]
}

test "a length in meters is refused until the units are metric" {
  set_time_limit(120s)
  tab = paste_trial(oak_and_ash("Length (meters)", "5", "2.5"), two_weighings)
  expect said_of_plan(tab) == ["Its headings say m, so change the units below."]
  expect tab.is_disabled("Lay it on the field")
  tab.type("Units", "Kilograms, meters and t/ha")
  tab.type("Plot length (m)", "5")
  tab.type("Plot width (m)", "2")
  tab.type("Combine's list", "10 15.5\n6 15.5")
  expect lay_and_rank(tab) == ["Ash 1 12.00", "Oak 2 10.00"]
}

test "columns that aren't used are named, and don't stop the form" {
  set_time_limit(120s)
  tab = paste_trial(oak_and_ash("Notes,Ear length", "1,7", "1,8"), two_weighings)
  expect said_of_plan(tab) == [
    "1 range by 2 columns: 2 plots in 1 block, 0 alleys, 0 borders. The size entered below applies to every plot.",
    "Not used: “Notes” and “Ear length”.",
  ]
  expect lay_and_rank(tab) == ["Oak 1 213.4", "Ash 2 142.2"]
}

test "two columns for one measure are refused by name" {
  tab = paste_trial(oak_and_ash("Length,Harvest length", "17.5,17.5", "17.5,10"), two_weighings)
  expect said_of_plan(tab)
    == ["Line 1: “Length” and “Harvest length” each give the plots' length. Keep just one."]
  expect tab.is_disabled("Lay it on the field")
}

test "a title above a table is passed over" {
  set_time_limit(120s)
  tab = paste_trial("Trial 2026,,\nrange,column,variety\n1,1,A\n1,2,B", two_weighings)
  expect said_of_plan(tab) == [
    "1 range by 2 columns: 2 plots in 1 block, 0 alleys, 0 borders. The size entered below applies to every plot.",
    "1 line above the headings was passed over.",
  ]
  expect lay_and_rank(tab) == ["A 1 213.4", "B 2 142.2"]
}

test "a title doesn't let meters pass for feet" {
  tab = paste_trial("Trial 2026,,,\n" + oak_and_ash("Length (meters)", "5", "2.5"), two_weighings)
  expect said_of_plan(tab) == ["Its headings say m, so change the units below."]
  expect tab.is_disabled("Lay it on the field")
}

test "fractions stop the form, but one low moisture among percentages doesn't" {
  set_time_limit(120s)
  tab = paste_trial("A,alley,B", two_weighings)
  tab.type("Combine's list", "24.6 0.182\n0 0\n25.1 0.19")
  expect tab.has_text(css(".paste p.danger"), "Write 18.2 for 18.2%.")
  expect tab.is_disabled("Lay it on the field")
  tab.type("Combine's list", "24.6 18.2\n0.2 0.4\n25.1 19")
  expect lay_and_rank(tab) == ["B 1 213.9", "A 2 211.7"]
}
