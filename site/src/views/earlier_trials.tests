// Trials that an earlier version of the page saved, whose text would now be read another way.
import test_tabs { BrowserTab, css, open_tab }
import ../pages { figures, names }

with test_tabs

// This is just what that version wrote. " / " parts the lines of a paste.
fn open_earlier(plan: Str, list: Str, repair: Str) -> BrowserTab {
  saved = `{"name":"Older","plan_text":"PLAN","log_text":"LIST","settings":{"units":"us","length":17.50,"width":5.00,"standard_moisture":15.50,"least_weight":1.00},"driving":{"corner":"bottom_left","heading":"along_columns","pattern":"serpentine"},"repairs":{"all":[REPAIR]},"has_title":false,"level":"five_percent","fills_moistures":true}`
  filled = saved.replace("PLAN", plan).replace("LIST", list).replace("REPAIR", repair)
  tab = open_tab("/")
  tab.store(:unsent, "trial", filled.replace(" / ", `\n`))
  tab.reload()
  tab
}

test "a list whose note was counted keeps its pin on the same grain, under a warning" {
  list =
    `time,weight,moisture / 9:01,20,15.5 / \"# D not cut, too wet\",, / 9:02,25,15.5 / 9:03,30,15.5`
  tab = open_earlier("A,B,C,D", list, `{"pin":[{"range":1,"column":3},2]}`)
  expect figures(tab) == "20.0 – 25.0 30.0" and names(tab, "[aria-label*=pinned]") == "R1C3"
  expect tab.count(css(".list-fault")) == 1

  // Another repair doesn't change how it's read.
  tab.click(css("#tile-1-1"))
  tab.click("Leave out")
  tab.reload()
  expect figures(tab) == "20.0 – 25.0 30.0" and tab.count(css(".list-fault")) == 1

  tab.click("Edit data")
  expect tab.has_text(css(".stale"), "have changed: Plot R1C3 is pinned to #3.")
  tab.click("Lay it on the field")
  expect figures(tab) == "20.0 25.0 30.0 –" and tab.count(css(".list-fault")) == 0
  expect tab.is_visible("Pins and repairs (1)")

  tab.click("Undo")
  expect figures(tab) == "20.0 – 25.0 30.0" and tab.count(css(".list-fault")) == 1
}

test "a list with a short line keeps its repair, under a warning" {
  list = "no weight moisture / 1 30 18.0 / 2    18.4 / 3 26 18.0 / 4 27 18.0"
  tab = open_earlier("A,A,B,B", list, `{"pin":[{"range":1,"column":3},2]}`)
  expect figures(tab) == "30.0 18.4 26.0 27.0" and names(tab, "[aria-label*=pinned]") == "R1C3"
  expect tab.count(css(".list-fault")) == 1

  tab.click("Edit data")
  expect tab.has_text(css(".paste p.danger"), "Line 3: a cell is blank")
  tab.type("Combine's list", list.replace("2    ", "2 NA ").replace(" / ", "\n"))
  tab.click("Lay it on the field")
  expect figures(tab) == "30.0 – 26.0 27.0" and names(tab, "[aria-label*=pinned]") == "R1C3"
  expect tab.count(css(".list-fault")) == 0
}

test "a plan that was laid by its feet of row keeps its pin on the same plot, under a warning" {
  plan = each(
    "Range,Row (ft),Row,Variety / 1,35,1,A / 1,30,2,B",
    "Range,Row (ft),Variety / 1,35,A / 1,30,B",
  )
  tab = open_earlier(plan, "20 15.5 / 30 15.5", `{"pin":[{"range":1,"column":35},1]}`)
  expect tab.attribute(css(".tile[aria-label*=pinned]"), "aria-label")
    == "Plot R1C35, A, #2: 30 lb at 15.5%, pinned"
  expect tab.count(css(".plan-fault")) == 1 and tab.count(css(".stray-repairs")) == 0

  tab.click("Edit data")
  tab.type("Field plan", "Range,Row (ft),Row,Variety\n1,35,1,A\n1,30,2,B")
  expect tab.has_text(css(".stale"), "have changed: Plot R1C35 is pinned to #2.")
  tab.click("Lay it on the field")
  expect names(tab, ".tile") == "R1C1 R1C2" and tab.count(css(".plan-fault")) == 0
}

test "a trial that reads as it did has no warning, and laying it again changes nothing" {
  plan = "Range No,Row,Row (ft),Variety,Variety ID / 1,1,35,A,7 / 1,2,30,B,8"
  tab = open_earlier(plan, "# Dry / 20 15.5 / 30 15.5", `{"pin":[{"range":1,"column":2},1]}`)
  expect tab.count(css(".plan-fault, .list-fault")) == 0
  tab.click("Edit data")
  tab.click("Lay it on the field")
  expect tab.is_disabled("Undo") and tab.is_visible("Pins and repairs (1)")
}
