// A plot's doubt has to be the same wherever it's shown.
import test_tabs { BrowserTab, css }
import ../pages { exported, lay_trial, names, north, open_saved, rows, tile }
import ../rules/export_rows
import ../rules/fixtures { at }

with test_tabs

// Each plot's variety, yield, status and doubt in its export. Choosing it shows the same doubt.
fn plots(tab: BrowserTab) -> List<Text> {
  file = exported(tab, "Export plots")
  tab.click("Field")
  for row in file {
    tab.click(tile(row.cell("Plot")))
    expect tab.texts(css(".inspector .doubt")).join("") == row.cell("Doubt")
  }

  file.map(row => row.cells(["Variety", "Yield", "Status", "Doubt"]))
}

// Each variety's name, yield and doubtful plots in its export. The copy and the table agree with
// it.
fn varieties(tab: BrowserTab) -> List<Text> {
  file = exported(tab, "Export varieties")
  tab.click("Copy varieties")
  expect export_rows.read(tab.copied() else "", separator: '\t') == file
  shown = rows(tab).map(row => row.split_text("|")).map(cells => "{cells[0]}|{cells[10]}")
  expect shown.sorted() == file.map(row => row.cells(["Variety", "Doubtful"])).sorted()
  file.map(row => row.cells(["Variety", "Yield", "Doubtful"])).sorted()
}

test "the pins beside a weighing that's left over have a doubt, until it's joined" {
  set_time_limit(120s)
  tab = open_saved(north("A,B,C", [12, 13, 24, 26], made: [:pin(at(1), 0), :pin(at(2), 2)]))
  expect plots(tab)
    == ["A|106.7|Used|Beside a held stretch", "B|213.4|Used|Beside a held stretch", "C|231.1|Used|"]
  expect varieties(tab) == ["A|106.7|1", "B|213.4|1", "C|231.1|0"]

  tab.click("Field")
  tab.click(tile("R1C1"))
  tab.click("Join #2")
  expect plots(tab) == ["A|222.2|Used|", "B|213.4|Used|", "C|231.1|Used|"]
  expect varieties(tab) == ["A|222.2|0", "B|213.4|0", "C|231.1|0"]
}

test "a plot that's held back has no doubt, but the pin after it has" {
  set_time_limit(120s)
  tab = open_saved(north("A,B,C", [12, 13, 24, 26], made: [:pin(at(2), 2)]))
  expect plots(tab) == ["A||Held back|", "B|213.4|Used|Beside a held stretch", "C|231.1|Used|"]
  expect varieties(tab) == ["A||0", "B|213.4|1", "C|231.1|0"]
}

test "grain in an alley puts every used plot of its stretch in doubt" {
  set_time_limit(120s)
  tab = open_saved(north("A,alley,B,C,A", [24, 25, 0, 22, 26]))
  expect plots(tab) == [
    "A|213.4|Used|Alley has grain",
    "B||Weighs nothing|",
    "C|195.6|Used|Alley has grain",
    "A|231.1|Used|Alley has grain",
  ]
  expect varieties(tab) == ["A|222.2|2", "B||0", "C|195.6|1"]
}

test "a pin ends an alley's stretch, and a pinned alley is in none" {
  set_time_limit(120s)
  tab = open_saved(north("A,alley,B,C,A", [24, 25, 0, 22, 26], made: [:pin(at(4), 3)]))
  expect plots(tab)
    == ["A|213.4|Used|Alley has grain", "B||Weighs nothing|", "C|195.6|Used|", "A|231.1|Used|"]
  expect varieties(tab) == ["A|222.2|1", "B||0", "C|195.6|0"]

  tab.click("Field")
  tab.click(css("#tile-1-2"))
  tab.click("Pin")
  expect plots(tab) == ["A|213.4|Used|", "B||Weighs nothing|", "C|195.6|Used|", "A|231.1|Used|"]
  expect varieties(tab) == ["A|222.2|0", "B||0", "C|195.6|0"]
  expect tab.has_text(css(".alert.danger"), "1 alley has grain")
}

test "a filled plot has the others' doubt, which only an alley with grain gives" {
  set_time_limit(120s)
  (cell, weight, doubt, red_tiles) = each(
    ("alley", "1", "Alley has grain", "alley"),
    ("alley", "0.99", "", ""),
    ("border", "0", "", "border"),
  )
  tab = lay_trial("A,{cell},B,A", "20,15.5 / {weight},0 / 24,15.5 / 22,NA")
  expect names(tab, ".look-wrong") == red_tiles
  tab.click("Yields")
  tab.click("Fill in missing moistures")
  expect tab.is_visible("1 plot is filled.")
  expect tab.texts(css(".alert"))
    == if doubt == "" {
      []
    } else {
      ["1 alley has grain, so some of these weights may be on the wrong plots."]
    }

  expect plots(tab) == ["A|177.8|Used|{doubt}", "B|213.4|Used|{doubt}", "A|195.6|Used|{doubt}"]
}
