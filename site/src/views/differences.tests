import test_tabs { BrowserTab, css }
import ../pages { exported, open_saved }
import ../rules/export_rows
import ../rules/fixtures { in_blocks, nine_weights, three_by_three }

with test_tabs

fn open_yields(plots: Str, weights: Str) -> BrowserTab {
  tab = open_saved(in_blocks(plots, weights))
  tab.click("Yields")
  tab
}

// The LSD and the CV under their titles, and then the varieties that are marked.
fn verdict(tab: BrowserTab) -> Text {
  figures = tab.texts(css(".stats dt, .stats dt + dd"))[8..]
  marked = tab.texts(css("tbody tr:has([aria-label='With the best']) > :first-child"))
  (figures + marked).join(" ")
}

test "the level changes the LSD and the marks, on the page and in the exports, and can be undone" {
  set_time_limit(120s)
  tab = open_yields(three_by_three, nine_weights)
  expect verdict(tab) == "LSD (0.05) 0.73 CV 2.9 A B"
  expect tab.has_text(css(".differences"), "Fewer plots make a wider margin")

  tab.type("Significance level", "0.10")
  expect verdict(tab) == "LSD (0.10) 0.56 CV 2.9 A"
  file = exported(tab, "Export varieties")
  tab.click("Copy varieties")
  expect export_rows.read(tab.copied() else "", separator: '\t') == file
  expect file.map(row => row.cells(["With the best", "LSD (0.10)"]))
    == ["yes|0.56", "no|0.56", "no|0.56"]

  tab.click("Undo")
  expect verdict(tab) == "LSD (0.05) 0.73 CV 2.9 A B"
  expect tab.value("Significance level") == "five_percent"
}

test "the level outlasts a reload and an edit, and comes back from the trial's file" {
  set_time_limit(120s)
  tab = open_yields(three_by_three, nine_weights)
  tab.type("Significance level", "0.10")
  tab.reload()
  tab.click("Edit data")
  tab.type("Empty under (kg)", "2")
  tab.click("Lay it on the field")
  tab.click("Yields")
  expect verdict(tab) == "LSD (0.10) 0.56 CV 2.9 A"

  tab.click("File")
  tab.click("Save this trial")
  tab.click("New trial")
  tab.type("Combine's list", "30 20")
  tab.type("Field plan", "Oak")
  tab.click("Lay it on the field")
  expect verdict(tab) == "LSD (0.05) – CV –"

  tab.add_file("saved.json", "application/json", tab.downloads()[0].body)
  tab.click("File")
  tab.type(css("input[type=file]"), "saved.json")
  tab.click("Go on without saving")
  expect verdict(tab) == "LSD (0.10) 0.56 CV 2.9 A"
}

test "a variety with fewer plots is marked, though a higher one isn't" {
  tab = open_yields("A1 B1 C1 A2 B2 A3 B3", "12 11.2 11.15 13 12.6 14 13.4")
  expect verdict(tab) == "LSD (0.05) 0.70 CV 1.1 A C"
}

test "where there's no LSD, CV or mark, Yields says why" {
  set_time_limit(120s)
  (weights, reason) = each(
    ("10 9 12 11.5", "degrees of freedom"),
    ("10 9 0 11.5", "A and C aren't linked"),
    ("0 9 12 0", "Only one variety has a yield"),
    ("0 0 0 0", "No plot has a yield"),
  )
  tab = open_yields("A1 B1 B2 C2", weights)
  expect verdict(tab) == "LSD (0.05) – CV –" and tab.has_text(css(".differences"), reason)
}
