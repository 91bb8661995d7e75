import test_tabs { BrowserTab, css, open_tab }
import ../pages { clean_log, open_trial, rows, short_log, tile }
import ../rules/fixtures { at }
import ../rules/plan { Spot }

with test_tabs

fn totals(tab: BrowserTab) -> List<Text> { tab.texts(css(".stats dt + dd")) }

test "varieties are ranked by their adjusted yields" {
  tab = open_trial(clean_log)
  tab.click("Yields")
  expect rows(tab) == [
    "Oak|1|12.25||120|0.25|20.0|2|0|0|0",
    "Ash|2|10.50||102|0.50|20.0|2|0|0|0",
    "Elm|3|8.00||78|1.00|25.0|2|0|0|0",
  ]
  expect totals(tab) == ["10.25", "6", "0", "0", "2.98", "9.1"]
    and tab.is_visible("t/ha at 20% moisture")
  expect tab.count(css(".alert")) == 0
}

test "each variety's plots are drawn between the trial's lowest and highest" {
  tab = open_trial(clean_log)
  tab.click("Yields")
  tab.type(css("input[type=search]"), "elm")

  // The scale runs from 7 to 12.5, and Elm has 7 and 9.
  for index, left in ["59.1%", "0%", "36.4%", "18.2%"] {
    style = tab.attribute(css(".spread i:nth-child({index + 1})"), "style") else ""
    expect style.contains("left: {left}")
  }
}

test "a plot that's skipped or left out doesn't drag its variety down" {
  tab = open_trial(short_log, made: [:skip(Spot { range: 3, column: 2 })])
  tab.click(tile("102"))
  tab.click("Leave out")
  tab.click("Yields")
  expect rows(tab)[1..] == ["Ash|2|10.00||92|–|20.0|1|0|1|0", "Elm|3|9.00||83|–|20.0|1|0|1|0"]
  expect totals(tab) == ["10.88", "4", "0", "2", "5.80", "3.3"]
}

test "a stretch that's held back is in no average, and the page says so" {
  tab = open_trial(short_log, made: [:pin(at(2), 4)])
  expect tab.is_visible("3 of 6 plots have yields · 3 held back")
  tab.click("Yields")
  expect rows(tab) == [
    "Oak|1|12.50||132|–|20.0|1|1|0|0",
    "Elm|2|8.00||84|1.00|25.0|2|0|0|1",
    "Ash|–|–||–|–|–|0|2|0|0",
  ]
  expect tab.has_text(css(".alert"), "leave out 3 plots that are held back")
}

test "with everything held back, there's no mean at all" {
  tab = open_trial(short_log)
  tab.click("Yields")
  expect totals(tab) == ["–", "0", "6", "0", "–", "–"]

  // The alleys have grain, but only in a preview.
  expect tab.count(css(".alert.warning")) == 1 and tab.count(css(".alert.danger")) == 0
}

test "grain in an alley that's counted brings a warning" {
  tab = open_trial(clean_log.replace("0.1", "9"))
  tab.click("Yields")
  expect tab.has_text(css(".alert.danger"), "1 alley has grain")
}

test "a weighing that's left over between two pins brings a warning, though no plot is held back" {
  tab = open_trial("5 20 / 5 20 / 9 20", made: [:pin(at(1), 0), :pin(at(2), 2)], plan: "Oak Ash")
  tab.click("Yields")
  expect tab.texts(css(".alert.warning")).size == 1
  expect tab.has_text(css(".alert.warning"), "the list and the field still disagree")
}

test "a laptop shows the doubtful plots' column without scrolling" {
  tab = open_trial(clean_log)
  tab.resize(1366, 768)
  tab.click("Yields")
  (column, card) = (tab.bounding_box(css("thead th:last-child")), tab.bounding_box(css(".card")))
  expect tab.texts(css("thead th:last-child")) == ["Doubtful"]
  expect column.x + column.width <= card.x + card.width
}

test "so it does beside the adjusted yields, and cuts no heading short, whatever it's sorted by" {
  set_time_limit(120s)
  tab = open_tab("/")
  tab.resize(1366, 768)
  tab.click("Yields")
  (column, card) = (tab.bounding_box(css("thead th:last-child")), tab.bounding_box(css(".card")))
  expect tab.count(css("thead th")) == 12 and column.x + column.width <= card.x + card.width
  for heading in tab.texts(css("thead th button")) {
    tab.click(css("thead th button", text: heading))
    expect not tab.overflows_horizontally(css("thead th *"))
  }
}
