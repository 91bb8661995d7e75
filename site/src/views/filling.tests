// A moisture that's filled in, from the tick box to the exports.
import test_tabs { BrowserTab, css, open_tab }
import ../pages { exported, figures, open_saved, rows, tile }
import ../rules/fixtures { filling, with_light_plot }
import ../rules/trial { Trial }

with test_tabs

const box = "Fill in missing moistures"

fn open_unticked() -> BrowserTab {
  tab = open_saved(Trial { ..with_light_plot(), fills_moistures: false })
  tab.click("Yields")
  tab
}

fn count_shown(tab: BrowserTab) -> Text { tab.texts(css(".filling [role=status]")).join("") }

// Its moisture, yield, status and mark in the plots' export.
fn light_plot(tab: BrowserTab) -> Text {
  exported(tab, "Export plots")[4].cells(["Moisture", "Yield", "Status", "Moisture filled"])
}

test "ticking the box counts the light plot, and can be undone" {
  set_time_limit(120s)
  tab = open_unticked()
  before = rows(tab)
  expect before
    == ["A|1|11.26|11.68||102|0.32|21.0|2|0|1|0", "B|2|10.67|10.67||96|0.49|18.0|3|0|0|0"]
  expect not tab.is_checked(box) and count_shown(tab) == "" and light_plot(tab) == "||No moisture|"

  tab.click(box)
  expect rows(tab)
    == ["B|1|10.67|10.67||103|0.49|18.0|3|0|0|0", "A|2|9.97|9.97||97|1.72|21.0|3|0|0|0"]
  expect tab.texts(css(".stats dt + dd")) == ["10.32", "6", "0", "0", "5.56", "15.3"]
  expect count_shown(tab) == "1 plot is filled." and light_plot(tab) == "21.00|6.54|Used|yes"

  tab.click("Undo")
  expect not tab.is_checked(box) and rows(tab) == before
  tab.click("Redo")
  expect tab.is_checked(box) and count_shown(tab) == "1 plot is filled."
  tab.click(box)
  expect not tab.is_checked(box) and rows(tab) == before
  tab.press_in(box, "ctrl+z")
  expect tab.is_checked(box)
}

test "a filled plot shows its moisture on the field, and its weighing stays as it was" {
  set_time_limit(120s)
  tab = open_saved(filling("A A A A", "5 18.01 / 15 21.02 / 8 NA / 9 0"))
  tab.click(tile("R1C3"))
  expect tab.texts(css(".inspector .facts dd")) == ["8 kg", "7.62 t/ha"]
  expect tab.texts(css(".inspector .filled"))
    == ["Its moisture of 19.52% is filled in, from its variety's other plots."]
  expect tab.attribute(tile("R1C3"), "aria-label")
    == "Plot R1C3, A, #3: 8 kg, moisture filled in at 19.52%"

  tab.click(tile("R1C2"))
  expect tab.count(css(".inspector .filled")) == 0
  tab.click("Moisture")
  expect figures(tab) == "18.0 21.0 19.5 19.5"

  tab.click("Weighings")
  expect rows(tab).map(row => row.split_text("|")[2]) == ["18.01", "21.02", "", ""]
  tab.click("Yields")
  expect count_shown(tab) == "2 plots are filled."
  tab.click("Edit data")
  expect tab.value("Combine's list") == "5 18.01\n15 21.02\n8 NA\n9 0"
}

test "a plot that's left out loses its filled moisture, until it's counted again" {
  set_time_limit(120s)
  tab = open_unticked()
  before = exported(tab, "Export varieties")
  tab.click(box)
  tab.click("Field")
  tab.click(tile("R1C5"))
  tab.click("Leave out")
  expect tab.count(css(".inspector .filled")) == 0
  expect light_plot(tab) == "||Left out|" and exported(tab, "Export varieties") == before

  tab.click("Field")
  tab.click("Count again")
  expect tab.has_text(css(".inspector .filled"), "21.00%")
  expect light_plot(tab) == "21.00|6.54|Used|yes"
}

test "a corrected list keeps the tick, and the filled moisture follows it" {
  set_time_limit(120s)
  (was, now, plot, count) = each(
    ("13 22", "13 24", "22.00|6.46|Used|yes", "1 plot is filled."),
    ("7 NA", "7 25", "25.00|6.21|Used|", "0 plots are filled."),
  )
  tab = open_saved(with_light_plot())
  tab.click("Edit data")
  tab.type("Combine's list", with_light_plot().log_text.replace(was, now))
  tab.click("Lay it on the field")
  expect light_plot(tab) == plot and tab.is_checked(box) and count_shown(tab) == count
}

test "the tick outlasts a reload and comes back from the file, but a new trial doesn't take it" {
  set_time_limit(120s)
  tab = open_unticked()
  tab.click(box)
  tab.reload()
  tab.click("Yields")
  expect tab.is_checked(box) and count_shown(tab) == "1 plot is filled."

  tab.click("File")
  tab.click("Save this trial")
  tab.click("New trial")
  tab.type("Combine's list", "30 20\n20 NA")
  tab.type("Field plan", "Oak Oak")
  tab.click("Lay it on the field")
  expect not tab.is_checked(box) and tab.is_visible("1 of 2 plots have yields · 1 missing")

  tab.add_file("saved.json", "application/json", tab.downloads()[0].body)
  tab.click("File")
  tab.type(css("input[type=file]"), "saved.json")
  tab.click("Go on without saving")
  expect tab.is_checked(box) and light_plot(tab) == "21.00|6.54|Used|yes"
}

test "in the sample, ticking the box changes no figure" {
  set_time_limit(120s)
  tab = open_tab("/")
  before = (exported(tab, "Export plots"), exported(tab, "Export varieties"), rows(tab))
  tab.click(box)
  expect count_shown(tab) == "0 plots are filled."
  expect (exported(tab, "Export plots"), exported(tab, "Export varieties"), rows(tab)) == before
}
