// Which of a plan's columns are used, from the form to the yields.
import test_tabs { css }
import ../pages { figures, lay_trial, paste_trial, ranking, tile }

with test_tabs

const list = "20 15.5 / 30 15.5"

test "the feet of row harvested don't give the column" {
  tab = paste_trial("Range,Row (ft),Row,Variety / 1,35,1,A / 1,30,2,B", list)
  expect tab.is_visible("Not used: “Row (ft)”.")
  tab.click("Lay it on the field")
  tab.reload()
  tab.click("Yield")
  tab.click(tile("R1C1"))
  expect figures(tab) == "177.8 266.7" and tab.texts(css(".inspector h2")) == ["Plot R1C1 A"]
  expect tab.count(css(".plan-fault")) == 0
}

test "a plan is refused if only a heading with a unit could give the column" {
  tab = paste_trial("Range,Row (ft),Variety / 1,35,A / 1,30,B", list)
  expect tab.is_visible("Line 1: no column is headed “column”.")
  expect tab.is_disabled("Lay it on the field")
}

test "a variety's number and a block's ID give way to their names" {
  set_time_limit(120s)
  tab = paste_trial(
    "Range,Column,Variety No,Variety,Rep ID,Rep / 1,1,1,Amber,7,1 / 1,2,2,Loess,8,1",
    list,
  )
  expect tab.has_text(css(".data-form"), "2 plots in 1 block")
  tab.click("Lay it on the field")
  expect ranking(tab) == ["Loess 1 266.7", "Amber 2 177.8"]
}

test "headings with No still count" {
  set_time_limit(120s)
  tab = lay_trial("Range No,Column No,Entry No / 1,1,1 / 1,2,2", list)
  expect ranking(tab) == ["2 1 266.7", "1 2 177.8"]
}
