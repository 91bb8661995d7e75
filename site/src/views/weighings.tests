import test_tabs { css }
import ../pages { clean_log, names, open_trial, rows, split_log }
import ../rules/fixtures { at }

with test_tabs

test "each weighing says where it went, and can be joined from the list" {
  tab = open_trial(split_log, made: [:pin(at(1), 0)])
  tab.click("Weighings")
  expect rows(tab)[0] == "1|10.0|20.0|Plot 101|Ash|Pinned|Drop"
  expect rows(tab)[3].starts_with("4|5.5|20.0|Plot 202?|Ash|Held back|")
  expect rows(tab)[9].starts_with("10|4.5|20.0|||Held back|")

  tab.click("Join to #3")
  expect rows(tab)[3] == "4|5.5|20.0|Plot 201|Oak|Placed|Unjoin"
  tab.click("Plot 203")
  expect names(tab, ".tile[aria-selected=true]") == "203"
}

test "a spare weighing after the last plot can be dropped, and restored" {
  tab = open_trial("{clean_log} / 50 0")
  tab.click("Weighings")
  tab.click("Drop #10")
  expect rows(tab)[9] == "10|50.0||||Dropped|Restore" and tab.is_visible("6 of 6 plots have yields")
  tab.click("Restore #10")
  expect tab.is_visible("0 of 6 plots have yields · 6 held back")
}
