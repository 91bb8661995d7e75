// A plan's blocks, from the form to the exports.
import test_tabs { css }
import ../pages { exported, open_saved, rows, tile }
import ../rules/fixtures {
  at, in_blocks, nine_weights, plan_in_blocks, three_by_three, with_block_held,
}

with test_tabs

test "the form says how many blocks it found, and stops at a plot that has none" {
  set_time_limit(120s)
  tab = open_saved(with_block_held())
  tab.click("Edit data")
  expect tab.texts(css(".paste p"))[1..] == [
    "1 range by 9 columns: 9 plots in 3 blocks, 0 alleys, 0 borders. The size entered below applies to every plot.",
  ]

  tab.type("Field plan", plan_in_blocks(three_by_three.replace("B2", "B")))
  expect tab.is_visible("Line 6: this plot has no block. Give one to every plot, or to none.")
  expect tab.is_disabled("Lay it on the field")

  tab.type("Field plan", plan_in_blocks("A B C A B C A B C"))
  expect tab.has_text(css(".data-form"), "9 plots in 1 block,")
  expect not tab.is_disabled("Lay it on the field")
}

test "a variety isn't marked down for missing the best block" {
  tab = open_saved(in_blocks(three_by_three, nine_weights, made: [:leave_out(at(7))]))
  tab.click("Yields")
  expect tab.texts(css("thead th"))[2..4] == ["Adjusted (t/ha)", "Plain mean (t/ha)"]
  expect rows(tab) == [
    "A|1|12.00|10.90||111|0.30|15.5|2|0|1|0",
    "B|2|11.50|11.50||107|1.04|15.5|3|0|0|0",
    "C|3|10.00|10.00||93|1.29|15.5|3|0|0|0",
  ]
  expect tab.texts(css("tbody .mean")) == ["12.00", "11.50", "10.00"]
}

test "the plain means decide while some varieties aren't linked, and Yields says why" {
  set_time_limit(120s)
  tab = open_saved(in_blocks("A1 B1 B2 C2 D3", "10 9 12 11.5 0"))
  tab.click(tile("R1C3"))
  tab.click("Leave out")
  tab.click("Yields")
  expect rows(tab).map(row => row.split_text("|")[..3].join(" "))
    == ["C 1 11.50", "A 2 10.00", "B 3 9.00", "D – –"]
  expect tab.has_text(css(".differences .alert"), "A and C aren't linked")

  tab.click("Undo")
  expect rows(tab).map(row => row.split_text("|")[..4].join(" "))
    == ["A 1 11.50 10.00", "B 2 10.50 10.50", "C 3 10.00 11.50", "D – – –"]
  expect tab.count(css(".alert")) == 0

  // The column that the table is sorted by goes away.
  tab.click("Adjusted (t/ha)")
  tab.click("Redo")
  expect tab.texts(css("tbody .mean")).sorted() == ["10.00", "11.50", "9.00", "–"]
}

test "a variety with no yield comes last, even after one that's adjusted to below 0" {
  tab = open_saved(in_blocks("A1 B1 B2 C2 B3", "0 2 20 1.5 2"))
  tab.click("Yields")
  expect tab.texts(css("tbody .mean")) == ["8.00", "-10.50", "–"]
  expect exported(tab, "Export varieties").map(row => row.cell("Adjusted"))
    == ["8.00", "-10.50", ""]
}
