import test_tabs { BrowserTab, css }
import ../pages { names, north, open_saved, rows }
import ../rules/plan { Spot }
import ../rules/repairs { Repair }
import ../rules/route { Driving, Heading, Pattern }
import ../rules/trial { Trial }

with test_tabs

// Field and Yields have to give the same ones.
fn warnings(tab: BrowserTab) -> List<Text> {
  tab.click("Field")
  on_field = tab.texts(css(".skipped-pass"))
  tab.click("Yields")
  expect tab.texts(css(".skipped-pass")) == on_field
  on_field
}

fn warning_of(pass: Str) -> Text {
  "Every stop in {pass} is skipped, and the route assumes that the combine still drove it. If it didn't, other plots may have the wrong grain, so take {pass} out of the plan under Edit data."
}

fn skips_in(column: Int) -> List<Repair> {
  [:skip(Spot { range: 1, column }), :skip(Spot { range: 2, column })]
}

fn open_field(made: [Repair]) -> BrowserTab {
  open_saved(north("B,D,F\nA,C,E", [20, 22, 24, 26], made: made))
}

// The best two varieties, with their yields and their doubtful plots.
fn leaders(tab: BrowserTab) -> List<Text> {
  rows(tab)[..2].map(row => row.split_text("|")).map(cells => "{cells[0]} {cells[2]} {cells[10]}")
}

test "a column that's wholly skipped brings a warning, until it's taken out of the plan" {
  set_time_limit(120s)
  tab = open_field(skips_in(2))
  expect warnings(tab) == [warning_of("column 2")]
  expect leaders(tab) == ["F 231.1 0", "E 213.4 0"]

  tab.click("Edit data")
  tab.type("Field plan", "B,,F\nA,,E")
  tab.click("Lay it on the field")
  expect warnings(tab) == [] and leaders(tab) == ["E 231.1 0", "F 213.4 0"]
}

test "there's no warning if some of the pass was weighed, or no other stop would move" {
  set_time_limit(120s)
  tab = open_field(skips_in(2))
  tab.type("Pattern", "Same way each pass")
  expect warnings(tab) == []
  expect warnings(open_field(skips_in(2)[..1])) == []
  expect warnings(open_field(skips_in(3))) == []
}

// A plot's number is its range and then its column.
fn open_plots(spots: [Spot], driving: Driving, made: [Repair]) -> BrowserTab {
  lines = spots.map(spot => "{spot.range}{spot.column},{spot.range},{spot.column},A")
  plan = "plot,range,column,variety\n{lines.join("\n")}"
  open_saved(Trial { ..north(plan, [20, 21, 22, 23, 24, 25], made: made), driving })
}

test "whichever pass the driver left out, its plots' skips lay the rest truly, or bring a warning" {
  set_time_limit(120s)
  driving = Driving { corner: :top_right, heading: each(Heading.all), pattern: each(Pattern.all) }
  left_out = each(2, 4, 7)
  spots = [2, 4, 7].flat_map(range => [2, 4, 7].map(column => Spot { range, column }))
  is_by_column = driving.heading == :along_columns
  missed = spots.filter(spot => left_out == if is_by_column { spot.column } else { spot.range })
  as_driven = names(open_plots(spots.filter(spot => not missed.has(spot)), driving, []), ".tile")

  tab = open_plots(spots, driving, missed.map(spot => Repair.skip(spot)))
  as_laid = names(tab, ".tile.look-crop")
  pass = "{if is_by_column { "column" } else { "range" }} {left_out}"
  expect as_laid.size == as_driven.size
  expect tab.texts(css(".skipped-pass"))
    == if as_laid == as_driven { [] } else { [warning_of(pass)] }
}
