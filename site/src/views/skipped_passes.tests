import test_tabs { BrowserTab, css }
import ../pages { north, open_saved, rows }
import ../rules/plan { Spot }
import ../rules/repairs { Repair }

with test_tabs

// Field and Yields have to give the same ones.
fn warnings(tab: BrowserTab) -> List<Text> {
  tab.click("Field")
  on_field = tab.texts(css(".skipped-pass"))
  tab.click("Yields")
  expect tab.texts(css(".skipped-pass")) == on_field
  on_field
}

fn warning_of(pass: Str) -> Text {
  "Every stop in {pass} is skipped, and the route assumes that the combine still drove it. If it didn't, other plots have the wrong grain, so take {pass} out of the plan under Edit data."
}

fn skips_in(column: Int) -> List<Repair> {
  [:skip(Spot { range: 1, column }), :skip(Spot { range: 2, column })]
}

fn open_field(made: [Repair]) -> BrowserTab {
  open_saved(north("B,D,F\nA,C,E", [20, 22, 24, 26], made: made))
}

// The best two varieties, with their yields and their doubtful plots.
fn leaders(tab: BrowserTab) -> List<Text> {
  rows(tab)[..2].map(row => row.split_text("|")).map(cells => "{cells[0]} {cells[2]} {cells[10]}")
}

test "a column that's wholly skipped brings a warning, until it's taken out of the plan" {
  set_time_limit(120s)
  tab = open_field(skips_in(2))
  expect warnings(tab) == [warning_of("column 2")]
  expect leaders(tab) == ["F 231.1 0", "E 213.4 0"]

  tab.click("Edit data")
  tab.type("Field plan", "B,,F\nA,,E")
  tab.click("Lay it on the field")
  expect warnings(tab) == [] and leaders(tab) == ["E 231.1 0", "F 213.4 0"]
}

test "there's no warning if some of the pass was weighed, or no other stop would move" {
  set_time_limit(120s)
  tab = open_field(skips_in(2))
  tab.type("Pattern", "Same way each pass")
  expect warnings(tab) == []
  expect warnings(open_field(skips_in(2)[..1])) == []
  expect warnings(open_field(skips_in(3))) == []
}
