import test_tabs { BrowserTab, css, open_tab, wait }
import ./pages {
  clean_log, exported, figures, lay_trial, names, open_trial, ranking, short_log, tile,
}
import ./rules/fixtures { at }
import ./rules/repairs { Repair }

with test_tabs

test "the first visit shows the sample" { expect open_tab("/").count(css(".tile")) == 270 }

test "README.md's example runs as it's shown" {
  set_time_limit(120s)
  tab = lay_trial(
    "plot,range,column,variety,rep / 101,1,1,Amber,1 / ,2,1,alley, / 201,3,1,Loess,2 / 202,3,2,Amber,2 / ,2,2,alley, / 102,1,2,Loess,1",
    "24,18 / 0,0 / 13,20 / 14,20.4 / 25,18.5 / 0.1,0 / 27.5,19.5",
  )
  expect tab.is_visible("0 of 4 plots have yields · 4 held back")
  expect tab.is_visible("#3 (13 lb) and #4 (14 lb) look like one plot, weighed in two parts.")

  tab.click("Join them")
  tab.click(tile("201"))
  expect tab.texts(css(".facts dd")) == ["27 lb at 20.2%", "226.7 bu/ac"]
  expect ranking(tab) == ["Loess 1 229.8", "Amber 2 210.7"]
  expect tab.count(css("tbody [aria-label='With the best']")) == 2
  expect tab.texts(css(".stats dt, .stats dt + dd"))[8..] == ["LSD (0.05)", "86.1", "CV", "3.1"]
  expect exported(tab, "Export plots")[1].cells(["Plot", "Weight", "Moisture", "Yield"])
    == "201|27|20.21|226.7"
}

test "the picture shows each plot's weight, moisture or yield, in its place" {
  tab = open_trial(clean_log)
  expect names(tab, ".tile") == "101 alley 201 202 alley 102 103 alley 203"
  expect figures(tab) == "10.0 0.0 12.0 11.0 0.1 8.0 12.5 0.2 4.5"
  expect tab.attribute(css("#tile-1-1"), "transform") == "translate(27 90)"
  expect tab.attribute(css("#tile-3-2"), "transform") == "translate(81 18)"
  expect (names(tab, ".look-crop.shade-0"), names(tab, ".look-crop.shade-6")) == ("203", "201 103")
  expect tab.attribute(css(".axes text", text: "R1"), "y") == "94"
  expect tab.attribute(css(".axes text", text: "C1"), "x") == "27"
  expect tab.texts(css(".scale")) == ["4.5 12.5 kg"]

  tab.click("Moisture")
  expect figures(tab) == "20.0 – 20.0 20.0 – 30.0 20.0 – 20.0"
  tab.click("Yield")
  expect figures(tab) == "10.00 – 12.00 11.00 – 7.00 12.50 – 9.00"
}

test "a short log is held back, and its picture shows where the alleys slipped" {
  tab = open_trial(short_log)
  expect figures(tab) == "10.0 0.0 12.0 0.1 8.0 12.5 0.2 4.5 –"
  expect names(tab, ".look-wrong") == "202 alley 103 alley"
  expect names(tab, ".look-held") == "101 201 102 203"
  tab.click("Yield")
  expect figures(tab) == "– – – – – – – – –"
}

test "the corner and the pattern decide the route, and its arrows" {
  tab = open_trial(clean_log)
  expect tab.texts(css(".pass.up")) == ["1", "3"]
  expect tab.attribute(css(".pass.first"), "transform") == "translate(27 121)"

  tab.type("Starting corner", "Top right")
  expect names(tab, ".tile") == "203 alley 103 102 alley 202 201 alley 101"
  expect tab.texts(css("#tile-3-3 .figure")) == ["10.0"]
  expect tab.attribute(css(".pass.first.down"), "transform") == "translate(135 -13)"

  tab.type("Driving", "Along the ranges")
  tab.type("Pattern", "Same way each pass")
  tab.reload()
  expect names(tab, ".tile") == "203 202 201 alley alley alley 103 102 101"
  expect tab.texts(css(".pass.left")) == ["1", "2", "3"]
  expect tab.attribute(css(".pass.first"), "transform") == "translate(175 18)"
}

test "a change can be undone and redone, until another tab makes one" {
  tab = open_trial(clean_log)
  expect tab.is_disabled("Undo")
  tab.type("Starting corner", "Top right")
  tab.press("ctrl+z")
  expect tab.value("Starting corner") == "bottom_left"
  tab.click("Redo")
  expect tab.value("Starting corner") == "top_right" and not tab.is_disabled("Undo")

  open_tab("/").type("Starting corner", "Top left")
  expect tab.value("Starting corner") == "top_left" and tab.is_disabled("Undo")
}

test "the sample doesn't take the place of a damaged trial without a word" {
  tab = open_trial(clean_log)
  expect tab.count(css(".unreadable")) == 0
  tab.store(:unsent, "trial", `{"name": "Top field", "plan_`)
  tab.reload()
  expect tab.count(css(".unreadable")) == 1 and tab.count(css(".tile")) == 270
}

test "a saved pin to a weighing that the list doesn't have brings a warning" {
  tab = open_trial("10 20 / 12 20", made: [:pin(at(1), 5)], plan: "Oak Ash")
  expect tab.texts(css(".stray-repairs")).size == 1
  expect tab.has_text(css(".stray-repairs"), "Plot R1C1 is pinned to #6.")
  tab.click("Pins and repairs (1)")
  tab.click("Remove: Plot R1C1 is pinned to #6")
  expect tab.count(css(".stray-repairs")) == 0
}

test "a saved repair brings a warning just if it names something that isn't there" {
  set_time_limit(120s)
  (column, line) = each((2, 1), (3, 1), (2, 2), (1, 0))
  (has_plot, has_line) = (column <= 2, line <= 1)
  (repair, is_sound) = each(
    (Repair.pin(at(column), line), has_plot and has_line),
    (Repair.skip(at(column)), has_plot),
    (Repair.leave_out(at(column)), has_plot),
    (Repair.drop(line), has_line),
    (Repair.join(line), has_line and line > 0),
  )
  tab = open_trial("10 20 / 12 20", made: [repair], plan: "Oak Ash")
  expect (tab.count(css(".stray-repairs")) == 0) == is_sound
}

test "the page speaks of alleys to check just if the plan has any" {
  set_time_limit(120s)
  middle = each("border", "alley")

  // These agree, have an empty plot, fall short and run over.
  log = each("10 20 / 9 20 / 12 20", "0 / 0 / 12 20", "10 20", "10 20 / 4 20 / 5 20 / 12 20")
  tab = open_trial(
    log,
    made: if each(false, true) { [:pin(at(1), 0)] } else { [] },
    plan: "Oak {middle} Ash",
  )
  shown = tab.screen().lower_ascii().replace("no alleys", "")
  expect shown.contains("alley") == (middle == "alley")
  expect shown.contains("only pins can confirm the order") == (middle != "alley")
}

test "a zoomed picture follows the chosen plot" {
  tab = open_trial(clean_log)
  tab.click("Zoom in")
  tab.click("Zoom in")
  wait(1s)
  tab.press_in("Plots in the field", "up")
  wait(1s)
  frame = tab.bounding_box(css(".field-frame"))
  chosen = tab.bounding_box(css("#tile-1-1"))
  expect frame.x < chosen.x + chosen.width / 2.0 < frame.x + frame.width
  expect frame.y < chosen.y + chosen.height / 2.0 < frame.y + frame.height
}

fn open_field(ranges: Int, columns: Int) -> BrowserTab {
  open_trial("10 20", plan: "{"A ".repeat(columns)}\n".repeat(ranges))
}

// The buttons are in the bottom right corner, so the nearest plot is the last one of range 1.
fn are_plots_clear_of_buttons(tab: BrowserTab, columns: Int) -> Bool {
  plot = tab.bounding_box(css("#tile-1-{columns}"))
  buttons = tab.bounding_box(css(".zoomable-buttons"))
  plot.x + plot.width <= buttons.x or plot.y + plot.height <= buttons.y
}

test "the zoom buttons cover no plot of a large field on a laptop" {
  set_time_limit(120s)
  tab = open_field(40, 50)
  tab.resize(1366, 768)
  expect are_plots_clear_of_buttons(tab, 50)
}

test "the zoom buttons cover no plot, whatever the field's shape and the window's" {
  set_time_limit(120s)
  (ranges, columns) = each((1, 1), (2, 60), (60, 2), (20, 14), (16, 24))
  tab = open_field(ranges, columns)
  for width in [320, 390, 640, 641, 961, 1366, 1920] {
    tab.resize(width, 800)
    expect are_plots_clear_of_buttons(tab, columns)
  }
}

test "each screen fits a phone" {
  set_time_limit(120s)
  tab = open_tab("/")
  tab.resize(390, 800)
  for screen in ["Weighings", "Yields", "Field", "Edit data"] {
    tab.click(screen)
    expect not tab.overflows_horizontally(css("html"))
  }

  expect not tab.overflows_horizontally(css(".data-form"))
}

test "clicking and typing at random breaks nothing" {
  set_time_limit(120s)
  open_trial(short_log).run_random_steps(60)
}
