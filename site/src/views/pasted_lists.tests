// What becomes of a list's notes and short lines, from the form to the yields.
import test_tabs { BrowserTab, css }
import ../pages { figures, lay_trial, names, paste_trial, ranking, tile }

with test_tabs

const quoted_note =
  `time,weight,moisture / 9:01,20,15.5 / "# D not cut, too wet",, / 9:02,25,15.5 / 9:03,30,15.5`

const later_note = "weight,moisture,notes / 20,15.5, / ,,# D not cut / 25,15.5, / 30,15.5,"

test "a note that's quoted, or in a later column, doesn't hide a skip" {
  set_time_limit(120s)
  (list, note) = each((quoted_note, "D not cut, too wet"), (later_note, "D not cut"))
  tab = lay_trial("A,B,C,D", list)
  expect tab.is_visible("Between the start and the end: 3 weighings for 4 stops.")
  expect names(tab, ".look-held") == "R1C1 R1C2 R1C3 R1C4"
  expect tab.texts(css(".notes p")) == [note]
  tab.click(tile("R1C4"))
  tab.click("Skip")
  expect ranking(tab)[..3] == ["C 1 266.7", "B 2 222.2", "A 3 177.8"]
}

test "a weighing keeps its place if it has a note beside it, or nothing but its time" {
  tab = lay_trial(
    "A,B,C",
    each(
      "weight,moisture,notes / 20,15.5,# lodged / NA,NA,# sensor off / 30,15.5,",
      "time,weight,moisture / 9:01,20,15.5 / 9:02,, / 9:03,30,15.5",
    ),
  )
  tab.click("Yield")
  tab.click(tile("R1C2"))
  expect figures(tab) == "177.8 – 266.7" and tab.has_text(css(".inspector"), "No weight")
  expect tab.count(css(".notes")) == 0
}

test "a line that begins with a note is all note, unless that's in quotes" {
  (first_cell, count, yields) = each(
    ("# lodged", "1 weighing for 2 stops", "– –"),
    (`"# lodged"`, "The counts agree", "177.8 222.2"),
  )
  tab = lay_trial("A,B", "notes,weight,moisture / {first_cell},20,15.5 / ,25,15.5")
  tab.click("Yield")
  expect tab.has_text(css(".worklist"), count) and figures(tab) == yields
}

const blank_weight = "no weight moisture / 1 30 18.0 / 2    18.4 / 3 26 18.0 / 4 27 18.0"
const lone_number = "30 18.0 / 18.4 / 26 18.0 / 27 18.0"

test "a short line between spaces is refused by name, since its weight may be a moisture" {
  (list, line) = each((blank_weight, 3), (lone_number, 2))
  tab = paste_trial("A,A,B,B", list)
  expect tab.is_visible(
    "Line {line}: a cell is blank, and spaces can't show which. Write NA in it."
  )
  expect tab.is_disabled("Lay it on the field")
}

fn lay_and_fill(list: Str) -> BrowserTab {
  tab = lay_trial("A,A,B,B", list)
  tab.click("Yields")
  tab.click("Fill in missing moistures")
  tab.click("Field")
  tab.click(tile("R1C2"))
  tab
}

test "a weight of NA isn't filled" {
  set_time_limit(120s)
  tab = lay_and_fill(blank_weight.replace("2    18.4", "2 NA 18.4"))
  expect tab.has_text(css(".inspector"), "No weight")
  expect ranking(tab) == ["A 1 258.8", "B 2 228.6"]
}

test "a moisture of NA is filled, and so is a short line's between commas" {
  set_time_limit(120s)
  tab = lay_and_fill(
    each(lone_number.replace("18.4", "18.4 NA"), lone_number.replace(" 18.0", ",18.0"))
  )
  expect tab.has_text(css(".inspector"), "158.7 bu/ac")
  expect tab.has_text(css(".inspector"), "Its moisture of 18.00% is filled in")
}

test "an empty alley's short line is accepted" {
  tab = lay_trial("A,alley,B", "no weight moisture / 1 30 18.0 / 2 0.1 / 3 26 18.0")
  tab.click("Yield")
  expect figures(tab) == "258.8 – 224.3"
}

test "a list of weights alone is accepted" {
  tab = lay_trial("A,B", "30 / 26")
  expect names(tab, "[aria-label$='no moisture']") == "R1C1 R1C2"
}
