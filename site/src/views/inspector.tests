import test_tabs { css }
import ../pages { clean_log, figures, names, open_trial, short_log, split_log, tile }

with test_tabs

test "a chosen plot shows its weighing and its yield, and marks its variety's other plots" {
  tab = open_trial(clean_log)
  tab.click(tile("203"))
  expect tab.texts(css(".inspector hgroup > *")) == ["Plot 203 Elm", "Range 3, column 3 · 5.0 m²"]
  expect tab.texts(css(".facts div > *"))
    == ["Weighing #9", "4.5 kg at 20.0%", "Yield", "9.00 t/ha"]
  expect names(tab, ".tile.kin") == "102 203"
}

test "the arrow keys move through the field, and stop at its edge" {
  tab = open_trial(clean_log)
  for key in ["up", "up", "up", "up", "right"] { tab.press_in("Plots in the field", key) }
  expect names(tab, ".tile[aria-selected=true]") == "202"
}

test "the arrow keys reach a block that shares no range or column with the first" {
  tab = open_trial("10 20", plan: "plot,range,column,variety\n101,1,1,Oak\n202,2,2,Ash")
  for key in ["up", "right"] { tab.press_in("Plots in the field", key) }
  expect names(tab, ".tile[aria-selected=true]") == "202"
}

test "the arrow keys still work when Undo has taken the chosen plot away" {
  tab = open_trial(clean_log)
  tab.click("File")
  tab.click("Open the sample")
  tab.click("Go on without saving")
  tab.click(css("#tile-15-18"))
  tab.click("Undo")
  tab.press_in("Plots in the field", "left")
  expect names(tab, ".tile[aria-selected=true]") == "101"
}

test "a skip moves the later weighings on, even if it's double-clicked" {
  tab = open_trial(short_log)
  tab.click(tile("202"))
  tab.double_click("Skip")
  expect figures(tab) == "10.0 0.0 12.0 skip 0.1 8.0 12.5 0.2 4.5"
  expect names(tab, ".look-wrong") == "" and names(tab, ".look-held") == ""
  tab.click("Unskip")
  expect names(tab, ".look-wrong") == "202 alley 103 alley"
}

test "a join adds two weighings, and a drop discards one" {
  tab = open_trial(split_log)
  tab.click(tile("201"))
  tab.double_click("Join #4")
  expect figures(tab) == "10.0 0.0 12.0 11.0 0.1 8.0 12.5 0.2 4.5"
  expect tab.is_visible("Weighing #3 + #4") and tab.count(css(".tile .joined")) == 1

  tab.click("Unjoin")
  tab.click("Drop #3")
  expect figures(tab) == "10.0 0.0 5.5 11.0 0.1 8.0 12.5 0.2 4.5"
  tab.click("Pins and repairs (1)")
  tab.click("Remove: #3 is dropped")
  expect figures(tab) == "10.0 0.0 6.5 5.5 11.0 0.1 8.0 12.5 0.2"
}

test "a plot that was weighed in three parts is joined twice" {
  tab = open_trial(split_log.replace("5.5 20", "3.5 20 / 2 20"), made: [:join(3)])
  tab.click(tile("201"))
  tab.click("Join #5")
  expect tab.texts(css(".facts dd")) == ["12 kg at 20.0%", "12.00 t/ha"]
}

test "a pin releases the side whose counts agree, and survives other changes" {
  tab = open_trial(short_log)
  tab.click(tile("102"))
  tab.type("Its weighing is #", "5")
  expect tab.is_visible("#5 has 8 kg at 30.0%.")
  tab.click("Pin")
  expect names(tab, ".look-crop") == "102 103 203"

  tab.click(tile("101"))
  tab.click("Drop #1")
  tab.type("Starting corner", "Top right")
  tab.reload()
  expect tab.attribute(css("#tile-1-2"), "aria-label") == "Plot 102, Elm, #5: 8 kg at 30.0%, pinned"
}

test "a weighing can't be pinned to a second plot, or joined away from its pin" {
  tab = open_trial(clean_log)
  tab.click(tile("202"))
  tab.click("Pin")
  tab.click(tile("201"))
  tab.type("Its weighing is #", "4")
  tab.click(each("Pin", "Join #4"))
  expect tab.is_visible("Plot 202 is pinned to #4. Remove that first.")
  expect tab.is_visible("Pins and repairs (1)")
}

test "a pin needs a weighing that exists, and a half-typed one doesn't follow to the next plot" {
  tab = open_trial(clean_log)
  tab.click(tile("101"))
  for typed in ["", "0", "10", "2.5", "x"] {
    tab.type("Its weighing is #", typed)
    expect tab.is_disabled("Pin") and tab.is_visible("Give a number from 1 to 9.")
  }

  tab.click(tile("103"))
  expect tab.value("Its weighing is #") == "7"
}
