import ./drawn { Hybrid, Sown }
import ./export_rows
import ./fixtures { at, in_blocks, strip, with_light_plot }
import ./grain { Units }
import ./textbook
import ./trial { Trial }

// A figure is right to its last place, and a cell with none to give is blank.
fn shows(cell: Str, wanted: F64?, places: Int) -> Bool {
  amount = wanted else return cell.is_empty()
  found = cell.to_float() else return false
  (cell.cut('.').1?.size else 0) == places
    and (found - amount).abs() <= 0.5 / F64(10.pow(places)) + 0.00001
}

// Every plot that's used is pinned, so it has a doubt if the stop before or after it was doubled.
fn is_doubtful(plots: [Sown], index: Int) -> Bool {
  before = plots[..index].last_where(plot => plot.event != :missed)
  after = plots[index + 1..].first_where(plot => plot.event != :missed)
  plots[index].event.status == "Used" and (before?.event == :doubled or after?.event == :doubled)
}

test "the plots' file reads back as the trial that was drawn" (
  first: Sown,
  others: List<Sown>,
  units: Units,
) {
  plots = [first] + others
  rows = export_rows.read(by_plot(drawn.trial(plots, units).harvest()))
  expect rows.size == plots.size

  // The border has the first weighing.
  var number = 2
  for index, plot in plots {
    row = rows[index]
    expect row.cells(["Plot", "Variety", "Range", "Column"])
      == "P{index + 1}|{plot.hybrid.name}|1|{index + 1}"
    expect row.cells(["Weighings", "Weight"]) == match plot.event {
      :doubled | :missed => "|"
      :split => "#{number} + #{number + 1}|{plot.weight + plot.rest.0}"
      :unweighed => "#{number}|"
      :bare => "#{number}|0.9"
      else => "#{number}|{plot.weight}"
    }

    has_moisture = plot.event is not :doubled | :missed | :unweighed | :unsampled
    expect shows(row.cell("Moisture"), if has_moisture { plot.mean_moisture() } else { none }, 2)
    expect shows(row.cell("Area"), F64(plot.size()), 2)
    expect shows(row.cell("Yield"), plot.by_hand(units), if units == :us { 1 } else { 2 })
    doubt = if is_doubtful(plots, index) { "Beside a held stretch" } else { "" }
    expect row.cells(["Status", "Doubt", "Block", "Moisture filled"])
      == "{plot.event.status}|{doubt}|{plot.block.name}|"
    number += plot.lines().size
  }
}

test "the varieties' file has each variety once, with the mean of its used plots" (
  first: Sown,
  others: List<Sown>,
  units: Units,
  level: Level,
) {
  plots = [first] + others
  separator = each(csv.Separator(','), '\t')
  rows = export_rows.read(
    by_variety(drawn.trial(plots, units).harvest(), level, separator: separator),
    separator: separator,
  )
  sown = Hybrid.all.filter(hybrid => plots.any(plot => plot.hybrid == hybrid))
  expect rows.map(row => row.cell("Variety")).sorted() == sown.map(hybrid => Text(hybrid.name))

  points = drawn.points(plots, units)
  book = textbook.regress(points)
  t = book?.t(level)
  for row in rows {
    name = row.cell("Variety")
    own = plots.filter(plot => plot.hybrid.name == name)
    amounts = own.filter_map(plot => plot.by_hand(units))
    held = own.count(plot => plot.event == :doubled)
    expect shows(row.cell("Yield"), drawn.average(amounts), if units == :us { 1 } else { 2 })
    doubtful = List
      .filled_by(plots.size, index => index)
      .count(index => plots[index].hybrid.name == name and is_doubtful(plots, index))
    expect row.cells(["Plots used", "Held back", "Missing", "Doubtful"])
      == "{amounts.size}|{held}|{own.size - amounts.size - held}|{doubtful}"
    if amounts.is_empty() {
      expect row.cells(["Rank", "Yield", "% of trial", "Std. error", "Moisture"]) == "||||"
    }

    places = if units == :us { 1 } else { 2 }
    expect row.texts.size == 14 and shows(row.cell("Adjusted"), book?.adjusted(name), places)
    if (book, t) is (some(fitted), some(known)) {
      expect row.cell("With the best") == fitted.mark(name, known)
      expect shows(row.cell("LSD"), fitted.lsd(known), places)
      expect shows(row.cell("CV"), fitted.cv(points), 1)
    } else {
      expect row.cells(["With the best", "LSD", "CV"]) == "||"
    }
  }
}

test "a name can't move a figure to another column, or run as a formula" {
  harvest = strip(`"Oak, late","Ash ""B""",=1+1,3-4`, "9 20 / 8 20 / 7 20 / 6 20")
  rows = export_rows.read(each(by_variety(harvest, :five_percent), by_plot(harvest)))
  expect rows.map(row => row.cells(["Variety", "Yield"]))
    == ["Oak, late|9.00", `Ash "B"|8.00`, "'=1+1|7.00", "'3-4|6.00"]
}

test "a block's name isn't taken for a date or a formula" {
  plots = export_rows.read(by_plot(in_blocks("A1 A3-4 A=1+1", "9 8 7").harvest()))
  expect plots.map(row => row.cell("Block")) == ["1", "'3-4", "'=1+1"]
}

test "the plots' file marks a moisture that's filled in, and has that column even with none" {
  (trial, light_plot) = each(
    (with_light_plot(), "#5|7|21.00|10.00|6.54|Used||3|yes"),
    (Trial { ..with_light_plot(), fills_moistures: false }, "#5|7||10.00||No moisture||3|"),
    (with_light_plot(made: [:leave_out(at(5))]), "#5|7||10.00||Left out||3|"),
  )
  rows = export_rows.read(by_plot(trial.harvest()))
  headings = [
    "Weighings", "Weight", "Moisture", "Area", "Yield", "Status", "Doubt", "Block",
    "Moisture filled",
  ]
  expect rows.map(row => row.cells(headings)) == [
    "#1|12|20.00|10.00|11.36|Used||1|",
    "#2|11|18.00|10.00|10.67|Used||1|",
    "#3|13|22.00|10.00|12.00|Used||2|",
    "#4|12|19.00|10.00|11.50|Used||2|",
    light_plot,
    "#6|10|17.00|10.00|9.82|Used||3|",
  ]
}

test "a mean is of the plots' yields before they're rounded" {
  harvest = strip("A A A", "8.004 20 / 8.004 20 / 8.007 20")
  expect export_rows.read(by_plot(harvest)).map(row => row.cell("Yield"))
    == ["8.00", "8.00", "8.01"]
  expect export_rows.read(by_variety(harvest, :five_percent))[0].cell("Yield") == "8.01"
}
