import ./drawn { Hybrid, Sown }
import ./fixtures { at, in_blocks, strip, with_light_plot }
import ./textbook
import ./trial { Trial }

// A figure is right to its last place, and a cell with none to give is blank.
fn shows(cell: Str, wanted: F64?, places: Int) -> Bool {
  amount = wanted else return cell.is_empty()
  found = cell.to_float() else return false
  (cell.cut('.').1?.size else 0) == places
    and (found - amount).abs() <= 0.5 / F64(10.pow(places)) + 0.00001
}

// Every plot that's used is pinned, so it has a doubt if the stop before or after it was doubled.
fn is_doubtful(plots: [Sown], index: Int) -> Bool {
  before = plots[..index].last_where(plot => plot.event != :missed)
  after = plots[index + 1..].first_where(plot => plot.event != :missed)
  plots[index].event.status == "Used" and (before?.event == :doubled or after?.event == :doubled)
}

test "the plots' file reads back as the trial that was drawn" (
  first: Sown,
  others: List<Sown>,
  units: Units,
) {
  plots = [first] + others
  rows = csv.rows(by_plot(drawn.trial(plots, units).harvest()), ',')
  expect rows.size == 1 + plots.size

  // The border has the first weighing.
  var number = 2
  for index, plot in plots {
    row = rows[index + 1]
    expect row[..4] == ["P{index + 1}", plot.hybrid.name, "1", "{index + 1}"]
    expect row[4..6] == match plot.event {
      :doubled | :missed => ["", ""]
      :split => ["#{number} + #{number + 1}", "{plot.weight + plot.rest.0}"]
      :unweighed => ["#{number}", ""]
      :bare => ["#{number}", "0.9"]
      else => ["#{number}", "{plot.weight}"]
    }

    has_moisture = plot.event is not :doubled | :missed | :unweighed | :unsampled
    expect shows(row[6], if has_moisture { plot.mean_moisture() } else { none }, 2)
    expect shows(row[7], F64(plot.size()), 2)
    expect shows(row[8], plot.by_hand(units), if units == :us { 1 } else { 2 })
    doubt = if is_doubtful(plots, index) { "Beside a held stretch" } else { "" }
    expect row[9..] == [plot.event.status, doubt, plot.block.name, ""]
    number += plot.lines().size
  }
}

test "the varieties' file has each variety once, with the mean of its measured plots" (
  first: Sown,
  others: List<Sown>,
  units: Units,
  level: Level,
) {
  plots = [first] + others
  separator = each(csv.Separator(','), '\t')
  rows = csv.rows(
    by_variety(drawn.trial(plots, units).harvest(), level, separator: separator),
    separator,
  )
  sown = Hybrid.all.filter(hybrid => plots.any(plot => plot.hybrid == hybrid))
  expect rows[1..].map(row => row[0]).sorted() == sown.map(hybrid => Text(hybrid.name))

  points = drawn.points(plots, units)
  book = textbook.regress(points)
  t = book?.t(level)
  for row in rows[1..] {
    own = plots.filter(plot => plot.hybrid.name == row[0])
    amounts = own.filter_map(plot => plot.by_hand(units))
    held = own.count(plot => plot.event == :doubled)
    expect shows(row[2], drawn.average(amounts), if units == :us { 1 } else { 2 })
    doubtful = List
      .filled_by(plots.size, index => index)
      .count(index => plots[index].hybrid.name == row[0] and is_doubtful(plots, index))
    expect row[6..10]
      == ["{amounts.size}", "{held}", "{own.size - amounts.size - held}", "{doubtful}"]
    if amounts.is_empty() { expect row[1..6].all(cell => cell.is_empty()) }

    places = if units == :us { 1 } else { 2 }
    expect row.size == 14 and shows(row[10], book?.adjusted(row[0]), places)
    if (book, t) is (some(fitted), some(known)) {
      expect row[11] == fitted.mark(row[0], known)
      expect shows(row[12], fitted.lsd(known), places) and shows(row[13], fitted.cv(points), 1)
    } else {
      expect row[11..] == ["", "", ""]
    }
  }
}

test "a name can't move a figure to another column, or run as a formula" {
  harvest = strip(`"Oak, late","Ash ""B""",=1+1,3-4`, "9 20 / 8 20 / 7 20 / 6 20")
  names: List<Text> = ["Oak, late", `Ash "B"`, "'=1+1", "'3-4"]
  yields: List<Text> = ["9.00", "8.00", "7.00", "6.00"]

  varieties = csv.rows(by_variety(harvest, :five_percent), ',')[1..]
  expect varieties.map(row => row[0]) == names and varieties.map(row => row[2]) == yields
  plots = csv.rows(by_plot(harvest), ',')[1..]
  expect plots.map(row => row[1]) == names and plots.map(row => row[8]) == yields
}

test "a block's name isn't taken for a date or a formula" {
  plots = csv.rows(by_plot(in_blocks("A1 A3-4 A=1+1", "9 8 7").harvest()), ',')
  expect plots.map(row => row[11]) == ["Block", "1", "'3-4", "'=1+1"]
}

test "the plots' file marks a moisture that's filled in, and has that column even with none" {
  (trial, light_plot) = each(
    (with_light_plot(), "#5,7,21.00,10.00,6.54,Used,,3,yes"),
    (Trial { ..with_light_plot(), fills_moistures: false }, "#5,7,,10.00,,No moisture,,3,"),
    (with_light_plot(made: [:leave_out(at(5))]), "#5,7,,10.00,,Left out,,3,"),
  )
  rows = csv.rows(by_plot(trial.harvest()), ',')
  expect rows[0][11..] == ["Block", "Moisture filled"]
  expect rows[1..].map(row => row[4..].join(",")) == [
    "#1,12,20.00,10.00,11.36,Used,,1,",
    "#2,11,18.00,10.00,10.67,Used,,1,",
    "#3,13,22.00,10.00,12.00,Used,,2,",
    "#4,12,19.00,10.00,11.50,Used,,2,",
    light_plot,
    "#6,10,17.00,10.00,9.82,Used,,3,",
  ]
}

test "a mean is of the plots' yields before they're rounded" {
  harvest = strip("A A A", "8.004 20 / 8.004 20 / 8.007 20")
  expect csv.rows(by_plot(harvest), ',')[1..].map(row => row[8]) == ["8.00", "8.00", "8.01"]
  expect csv.rows(by_variety(harvest, :five_percent), ',')[1][2] == "8.01"
}
