// A plan's blocks, from the form to the exports.
import test_tabs { BrowserTab, css, open_tab }
import ../pages { exported, open_saved, rows, tile }
import ../rules/fixtures {
  at, in_blocks, nine_weights, plan_in_blocks, three_by_three, with_block_held,
}

with test_tabs

fn exported_blocks(tab: BrowserTab) -> Text {
  exported(tab, "Export plots").map(row => row[11]).join(",")
}

// This is `with_block_held`, as the page saved it before it knew of blocks.
fn open_older(plots: Str) -> BrowserTab {
  saved = `{"name":"Blocks","plan_text":"PLAN","log_text":"10.6 15.5\n10 15.5\n8 15.5\n11.2 15.5\n11 15.5\n9.6 15.5\n14.5 15.5\n13.5 15.5\n12.4 15.5\n12 15.5","settings":{"units":"metric","length":10.00,"width":1.00,"standard_moisture":15.50,"least_weight":1.00},"driving":{"corner":"bottom_left","heading":"along_columns","pattern":"serpentine"},"repairs":{"all":[{"pin":[{"range":1,"column":6},5]}]},"has_title":false}`
  tab = open_tab("/")
  tab.store(:unsent, "trial", saved.replace("PLAN", plan_in_blocks(plots).replace("\n", "\\n")))
  tab.reload()
  tab
}

test "the form says how many blocks it found, and stops at a plot that has none" {
  set_time_limit(120s)
  tab = open_saved(with_block_held())
  tab.click("Edit data")
  expect tab.texts(css(".paste p"))[1..] == [
    "1 range by 9 columns: 9 plots in 3 blocks, 0 alleys, 0 borders. The size entered below applies to every plot.",
  ]

  tab.type("Field plan", plan_in_blocks(three_by_three.replace("B2", "B")))
  expect tab.is_visible("Line 6: this plot has no block. Give one to every plot, or to none.")
  expect tab.is_disabled("Lay it on the field")

  tab.type("Field plan", plan_in_blocks("A B C A B C A B C"))
  expect tab.has_text(css(".data-form"), "9 plots in 1 block,")
  expect not tab.is_disabled("Lay it on the field")
}

test "an older trial gains its blocks, and editing one keeps its pin" {
  set_time_limit(120s)
  tab = open_older(three_by_three)
  expect tab.is_visible("Pins and repairs (1)") and tab.count(css(".plan-fault")) == 0
  tab.click(tile("R1C6"))
  expect tab.texts(css(".inspector hgroup p")) == ["Range 1, column 6 · Block 2 · 10.0 m²"]

  // The last three plots are held back.
  expect exported_blocks(tab) == "Block,1,1,1,2,2,2,3,3,3"
  expect exported(tab, "Export varieties").map(row => row[10..].join("|")) == [
    "Adjusted|With the best|LSD (0.05)|CV (%)",
    "10.90|yes|1.53|3.5",
    "10.50|yes|1.53|3.5",
    "8.80|no|1.53|3.5",
  ]

  tab.click("Edit data")
  tab.type("Field plan", plan_in_blocks(three_by_three.replace("C2", "C1")))
  expect tab.count(css(".stale")) == 0
  tab.click("Lay it on the field")
  expect exported_blocks(tab) == "Block,1,1,1,2,2,1,3,3,3"
  tab.click("Field")
  expect tab.is_visible("Pins and repairs (1)")
}

test "an older trial whose blocks would be refused opens as one block, under the warning" {
  set_time_limit(120s)
  tab = open_older(three_by_three.replace("B2", "B"))
  expect tab.is_visible("Pins and repairs (1)")
    and tab.has_text(css(".plan-fault"), "needs mending")
  expect exported_blocks(tab) == "Block,,,,,,,,,"
}

test "a variety isn't marked down for missing the best block" {
  tab = open_saved(in_blocks(three_by_three, nine_weights, made: [:leave_out(at(7))]))
  tab.click("Yields")
  expect tab.texts(css("thead th"))[2..4] == ["Adjusted (t/ha)", "Plain mean (t/ha)"]
  expect rows(tab) == [
    "A|1|12.00|10.90||111|0.30|15.5|2|0|1|0",
    "B|2|11.50|11.50||107|1.04|15.5|3|0|0|0",
    "C|3|10.00|10.00||93|1.29|15.5|3|0|0|0",
  ]
  expect tab.texts(css("tbody .mean")) == ["12.00", "11.50", "10.00"]
}

test "the plain means decide while some varieties aren't linked, and Yields says why" {
  set_time_limit(120s)
  tab = open_saved(in_blocks("A1 B1 B2 C2 D3", "10 9 12 11.5 0"))
  tab.click(tile("R1C3"))
  tab.click("Leave out")
  tab.click("Yields")
  expect rows(tab).map(row => row.split_text("|")[..3].join(" "))
    == ["C 1 11.50", "A 2 10.00", "B 3 9.00", "D – –"]
  expect tab.has_text(css(".differences .alert"), "A and C aren't linked")

  tab.click("Undo")
  expect rows(tab).map(row => row.split_text("|")[..4].join(" "))
    == ["A 1 11.50 10.00", "B 2 10.50 10.50", "C 3 10.00 11.50", "D – – –"]
  expect tab.count(css(".alert")) == 0

  // The column that the table is sorted by goes away.
  tab.click("Adjusted (t/ha)")
  tab.click("Redo")
  expect tab.texts(css("tbody .mean")).sorted() == ["10.00", "11.50", "9.00", "–"]
}

test "a variety with no yield comes last, even after one that's adjusted to below 0" {
  tab = open_saved(in_blocks("A1 B1 B2 C2 B3", "0 2 20 1.5 2"))
  tab.click("Yields")
  expect tab.texts(css("tbody .mean")) == ["8.00", "-10.50", "–"]
  expect exported(tab, "Export varieties")[1..].map(row => row[10]) == ["8.00", "-10.50", ""]
}
