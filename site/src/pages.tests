// What the page tests share: a small trial whose figures can be worked out by hand.
import json
import test_tabs { BrowserTab, css, open_tab }
import ./rules/export_rows { ExportRow }
import ./rules/fixtures { even_settings, pasted, repairs_of }
import ./rules/repairs { Repair }
import ./rules/trial { Trial }

// From the bottom left, the combine snakes through 101, 201, 202, 102, 103 and 203, and crosses the
// alley in each column. Plot 203 is half the size of the others.
pub const plan_text = """
  plot,range,column,variety,length
  201,3,1,Oak
  202,3,2,Ash
  203,3,3,Elm,2.5
  ,2,1,alley
  ,2,2,alley
  ,2,3,alley
  101,1,1,Ash
  102,1,2,Elm
  103,1,3,Oak
  """

// In t/ha, Ash yields 10 and 11, Oak 12 and 12.5, and Elm 7 and 9.
pub const clean_log = "10 20 / 0 / 12 20 / 11 20 / 0.1 / 8 30 / 12.5 20 / 0.2 / 4.5 20"

// The same, with nothing recorded for plot 202.
pub const short_log = "10 20 / 0 / 12 20 / 0.1 / 8 30 / 12.5 20 / 0.2 / 4.5 20"

// The same, with plot 201 weighed in two parts.
pub const split_log = "10 20 / 0 / 6.5 20 / 5.5 20 / 11 20 / 0.1 / 8 30 / 12.5 20 / 0.2 / 4.5 20"

pub fn open_trial(log: Str, made: [Repair] = [], plan: Str = plan_text) -> BrowserTab {
  open_saved(Trial {
    name: "Top field",
    plan_text: pasted(plan),
    log_text: pasted(log),
    settings: even_settings,
    repairs: repairs_of(made),
  })
}

// A trial with the page's own settings, whose grain is all at the standard moisture. A pound is
// 8.89 bu/ac.
pub fn north(map: Str, pounds: [Int], made: [Repair] = []) -> Trial {
  lines = pounds.map(weight => "{weight} {if weight == 0 { "0" } else { "15.5" }}")
  Trial { name: "North", plan_text: map, log_text: lines.join("\n"), repairs: repairs_of(made) }
}

pub fn open_saved(trial: Trial) -> BrowserTab { open_stored(json.encode(trial)) }

pub fn open_stored(saved: Str) -> BrowserTab {
  tab = open_tab("/")
  tab.store(:unsent, "trial", saved)
  tab.reload()
  tab
}

// What's written on each tile, in the order of the route.
pub fn figures(tab: BrowserTab) -> Text { tab.texts(css(".tile .figure")).join(" ") }

pub fn names(tab: BrowserTab, tiles: Str) -> Text { tab.texts(css("{tiles} .name")).join(" ") }

pub fn tile(plot: Str) -> Text { css(".tile[aria-label^='Plot {plot},']") }

// The table's rows, with "|" between their cells.
pub fn rows(tab: BrowserTab) -> List<Text> {
  cells = tab.texts(css("tbody tr[aria-rowindex] > *"))
  var found = List<Text>()
  for row in cells.chunks(tab.count(css("thead th"))) { found.push(row.join("|")) }
  found
}

// Fills in the form for a new trial, with its first settings: 17.5 ft by 5 ft, at 15.5%.
pub fn paste_trial(plan: Str, list: Str) -> BrowserTab {
  tab = open_tab("/")
  tab.click("New trial")
  tab.type("Field plan", pasted(plan))
  tab.type("Combine's list", pasted(list))
  tab
}

pub fn lay_trial(plan: Str, list: Str) -> BrowserTab {
  tab = paste_trial(plan, list)
  tab.click("Lay it on the field")
  tab
}

// Opens Yields, and gives each variety's name, rank and yield.
pub fn ranking(tab: BrowserTab) -> List<Text> {
  tab.click("Yields")
  rows(tab).map(row => row.split_text("|")[..3].join(" "))
}

// Presses one of the export buttons under Yields, and gives the file.
pub fn exported(tab: BrowserTab, button: Str) -> List<ExportRow> {
  tab.click("Yields")
  tab.click(button)
  export_rows.read(tab.downloads().last()?.text() else panic("a file was exported"))
}
