import test_tabs { css, open_tab }
import ./pages { clean_log, figures, names, open_trial, short_log }

with test_tabs

test "the first visit shows the sample" { expect open_tab("/").count(css(".tile")) == 270 }

test "the picture shows each plot's weight, moisture or yield, in its place" {
  tab = open_trial(clean_log)
  expect names(tab, ".tile") == "101 alley 201 202 alley 102 103 alley 203"
  expect figures(tab) == "10.0 0.0 12.0 11.0 0.1 8.0 12.5 0.2 4.5"
  expect tab.attribute(css("#tile-1-1"), "transform") == "translate(27 90)"
  expect tab.attribute(css("#tile-3-2"), "transform") == "translate(81 18)"
  expect (names(tab, ".look-crop.shade-0"), names(tab, ".look-crop.shade-6")) == ("203", "201 103")
  expect tab.texts(css(".scale")) == ["4.5 12.5 kg"]

  tab.click("Moisture")
  expect figures(tab) == "20.0 – 20.0 20.0 – 30.0 20.0 – 20.0"
  tab.click("Yield")
  expect figures(tab) == "10.00 – 12.00 11.00 – 7.00 12.50 – 9.00"
}

test "a short log is held back, and its picture shows where the alleys slipped" {
  tab = open_trial(short_log)
  expect figures(tab) == "10.0 0.0 12.0 0.1 8.0 12.5 0.2 4.5 –"
  expect names(tab, ".look-wrong") == "202 alley 103 alley"
  expect names(tab, ".look-held") == "101 201 102 203"
  tab.click("Yield")
  expect figures(tab) == "– – – – – – – – –"
}
