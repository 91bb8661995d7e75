// What becomes of a list's notes, from the form to the yields.
import test_tabs { css }
import ../pages { figures, lay_trial, names, ranking, tile }

with test_tabs

const quoted_note =
  `time,weight,moisture / 9:01,20,15.5 / "# D not cut, too wet",, / 9:02,25,15.5 / 9:03,30,15.5`

const later_note = "weight,moisture,notes / 20,15.5, / ,,# D not cut / 25,15.5, / 30,15.5,"

test "a note that's quoted, or in a later column, doesn't hide a skip" {
  set_time_limit(120s)
  (list, note) = each((quoted_note, "D not cut, too wet"), (later_note, "D not cut"))
  tab = lay_trial("A,B,C,D", list)
  expect tab.is_visible("Between the start and the end: 3 weighings for 4 stops.")
  expect names(tab, ".look-held") == "R1C1 R1C2 R1C3 R1C4"
  expect tab.texts(css(".notes p")) == [note]
  tab.click(tile("R1C4"))
  tab.click("Skip")
  expect ranking(tab)[..3] == ["C 1 266.7", "B 2 222.2", "A 3 177.8"]
}

test "a weighing keeps its place if it has a note beside it, or nothing but its time" {
  tab = lay_trial(
    "A,B,C",
    each(
      "weight,moisture,notes / 20,15.5,# lodged / NA,NA,# sensor off / 30,15.5,",
      "time,weight,moisture / 9:01,20,15.5 / 9:02,, / 9:03,30,15.5",
    ),
  )
  tab.click("Yield")
  tab.click(tile("R1C2"))
  expect figures(tab) == "177.8 – 266.7" and tab.has_text(css(".inspector"), "No weight")
  expect tab.count(css(".notes")) == 0
}
