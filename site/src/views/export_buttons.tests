import csv
import test_tabs { BrowserTab }
import ../pages { clean_log, open_trial, short_log, split_log }
import ../rules/fixtures { at }

with test_tabs

fn downloaded(tab: BrowserTab, name: Str) -> List<Text> {
  [file] = tab.downloads() else panic("one file was exported")
  expect file.name == name
  expect file.body.starts_with("\u{feff}")
  csv.rows(file.text(), ',').map(cells => cells.join(","))
}

test "the varieties' file leaves a missing yield blank" {
  tab = open_trial(short_log, made: [:pin(at(2), 4)])
  tab.click("Yields")
  tab.click("Export varieties")
  expect downloaded(tab, "Top field varieties.csv") == [
    "Variety,Rank,Yield (t/ha at 20%),% of trial,Std. error,Moisture (%),Plots used,Held back,Missing,Doubtful,Adjusted,With the best,LSD (0.05),CV (%)",
    "Oak,1,12.50,132,,20.0,1,1,0,0,12.50,yes,22.01,14.9",
    "Elm,2,8.00,84,1.00,25.0,2,0,0,1,8.00,yes,22.01,14.9",
    "Ash,,,,,,0,2,0,0,,,22.01,14.9",
  ]
}

test "the plots' file has no weight for a plot that's held back" {
  tab = open_trial(short_log, made: [:pin(at(2), 4), :leave_out(at(3))])
  tab.click("Yields")
  tab.click("Export plots")
  expect downloaded(tab, "Top field plots.csv") == [
    "Plot,Variety,Range,Column,Weighings,Weight (kg),Moisture (%),Area (sq m),Yield (t/ha at 20%),Status,Doubt,Block,Moisture filled",
    "101,Ash,1,1,,,,10.00,,Held back,,,",
    "201,Oak,3,1,,,,10.00,,Held back,,,",
    "202,Ash,3,2,,,,10.00,,Held back,,,",
    "102,Elm,1,2,#5,8,30.00,10.00,7.00,Used,Beside a held stretch,,",
    "103,Oak,1,3,#6,12.5,20.00,10.00,,Left out,,,",
    "203,Elm,3,3,#8,4.5,20.00,5.00,9.00,Used,,,",
  ]
}

test "a joined plot names both of its weighings" {
  tab = open_trial(split_log, made: [:join(3)])
  tab.click("Yields")
  tab.click("Export plots")
  expect downloaded(tab, "Top field plots.csv")[2]
    == "201,Oak,3,1,#3 + #4,12,20.00,10.00,12.00,Used,,,"
}

test "the varieties are copied as a spreadsheet's cells" {
  tab = open_trial(clean_log)
  tab.click("Yields")
  tab.click("Copy varieties")
  expect (tab.copied() else "").lines()[1]
    == "Oak\t1\t12.25\t120\t0.25\t20.0\t2\t0\t0\t0\t12.25\tyes\t2.98\t9.1"
}
