// The files that leave the page.
import csv
import ./comparison { Comparison, used_plots }
import ./grain { Settings }
import ./harvest { Harvest, Stop }
import ./report { Line }
import ./student { Level }
import ./wording

// A row's cells, in order, each after its heading.
type Headed = List<(Text, Text)>

spec fn under(heading: Str, row: Headed) -> Text? { row.first_where(cell => cell.0 == heading)?.1 }

pub fn by_variety(harvest: Harvest, level: Level, separator: csv.Separator = ',') -> Text {
  written(variety_rows(harvest, Comparison(used_plots(harvest.stops), level), level), separator)
}

fn variety_rows(harvest: Harvest, compared: Comparison, level: Level) -> List<Headed> {
  spec all = report.lines(harvest, compared)
  claim result.size == all.size
  claim every index, line in all { is_variety_row(result[index], line, harvest.settings) }
  claim every row in result { has_variety_headings(row, harvest.settings, level) }

  // The LSD and the CV are on every row, and are blank if there are no margins.
  claim every row in result {
    under("LSD ({level.label})", row) == (report.lsd_text(harvest, compared) else "")
      and under("CV (%)", row) == (report.cv_text(harvest, compared) else "")
      and if compared.precision is not :known(_) {
        under("LSD ({level.label})", row) == "" and under("CV (%)", row) == ""
      }
  }

  units = harvest.settings.units
  yield = yield_heading(harvest.settings)
  lsd = report.lsd_text(harvest, compared) else ""
  cv = report.cv_text(harvest, compared) else ""
  report.lines(harvest, compared).map(line => [
    ("Variety", line.text(:name, units)),
    ("Rank", line.text(:rank, units)),
    (yield, line.text(:mean, units)),
    ("% of trial", line.text(:percent, units)),
    ("Std. error", line.text(:error, units)),
    ("Moisture (%)", line.text(:moisture, units)),
    ("Plots used", line.text(:used, units)),
    ("Held back", line.text(:held, units)),
    ("Missing", line.text(:missing, units)),
    ("Doubtful", line.text(:doubtful, units)),
    ("Adjusted", line.text(:adjusted, units)),
    ("With the best", line.text(:is_with_best, units)),
    ("LSD ({level.label})", lsd),
    ("CV (%)", cv),
  ])
}

// The columns keep this order, which other programs may go by.
spec fn has_variety_headings(row: Headed, settings: Settings, level: Level) -> Bool {
  yield = yield_heading(settings)
  row.map(cell => cell.0) == [
    "Variety", "Rank", yield, "% of trial", "Std. error", "Moisture (%)", "Plots used", "Held back",
    "Missing", "Doubtful", "Adjusted", "With the best", "LSD ({level.label})", "CV (%)",
  ]
}

// A variety with no mean has a blank for its yield and its rank, and never a zero.
spec fn is_variety_row(row: Headed, line: Line, settings: Settings) -> Bool {
  rank = if line.rank is some(place) { "{place}" } else { "" }
  mean = if line.mean is some(amount) { wording.yield(amount, settings.units) } else { "" }
  adjusted = if line.adjusted is some(amount) { wording.yield(amount, settings.units) } else { "" }
  mark = match line.is_with_best {
    some(true) => "yes"
    some(false) => "no"
    none => ""
  }

  under("Variety", row) == line.name
    and under("Rank", row) == rank
    and under(yield_heading(settings), row) == mean
    and under("Plots used", row) == "{line.used}"
    and under("Held back", row) == "{line.held}"
    and under("Missing", row) == "{line.missing}"
    and under("Doubtful", row) == "{line.doubtful}"
    and under("Adjusted", row) == adjusted
    and under("With the best", row) == mark
}

// One row for each plot, in the order of the route, for a statistics program.
pub fn by_plot(harvest: Harvest) -> Text { written(plot_rows(harvest), ',') }

fn plot_rows(harvest: Harvest) -> List<Headed> {
  spec plots = harvest.stops.filter(stop => stop.cell.kind == :plot)
  claim result.size == plots.size
  claim every index, plot in plots { is_plot_row(result[index], plot, harvest.settings) }
  claim every row in result { has_plot_headings(row, harvest.settings) }

  units = harvest.settings.units
  (weight, area) = ("Weight ({units.weight})", "Area (sq {units.length})")
  yield = yield_heading(harvest.settings)
  harvest.stops.filter(stop => stop.cell.kind == :plot).map(plot => {
    // The weight that a held plot shows is only a preview, and mustn't leave the page as a fact.
    settled = if plot.fate is :weighed(_) { plot.grain } else { none }

    [
      ("Plot", plot.cell.name),
      ("Variety", plot.cell.variety),
      ("Range", "{plot.spot.range}"),
      ("Column", "{plot.spot.column}"),
      ("Weighings", if plot.fate is :weighed(load) { wording.numbers(load) } else { "" }),
      (weight, settled?.weight.text().without_trailing_zeros() else ""),
      ("Moisture (%)", if settled is none { "" } else { plot.moisture()?.to_fixed(2) else "" }),
      (area, harvest.settings.area_of(plot.cell).to_fixed(2)),
      (yield, plot.outcome.yield().map(amount => wording.yield(amount, units)) else ""),
      ("Status", if plot.outcome is :missing(gap) { gap.label } else { "Used" }),
      ("Doubt", plot.doubt?.label else ""),
      ("Block", plot.cell.block else ""),
      ("Moisture filled", if plot.filled is none { "" } else { "yes" }),
    ]
  })
}

spec fn has_plot_headings(row: Headed, settings: Settings) -> Bool {
  (units, yield) = (settings.units, yield_heading(settings))
  row.map(cell => cell.0) == [
    "Plot", "Variety", "Range", "Column", "Weighings", "Weight ({units.weight})", "Moisture (%)",
    "Area (sq {units.length})", yield, "Status", "Doubt", "Block", "Moisture filled",
  ]
}

// Only a plot that was used has a yield, and only one that's settled has any reading at all.
spec fn is_plot_row(row: Headed, plot: Stop, settings: Settings) -> Bool {
  (weighings, moisture) = (under("Weighings", row), under("Moisture (%)", row))
  has_own_readings = match plot.fate {
    :weighed(load) => weighings == wording.numbers(load)
    else =>
      weighings == "" and under("Weight ({settings.units.weight})", row) == "" and moisture == ""
  }

  (yield, status) = (under(yield_heading(settings), row), under("Status", row))
  has_own_yield = match plot.outcome {
    :used(amount) => yield == wording.yield(amount, settings.units) and status == "Used"
    :missing(gap) => yield == "" and status == gap.label and status != "Used"
  }

  // A moisture that's filled in never passes for a reading.
  reading = if plot.fate is :weighed(_) { plot.grain?.moisture } else { none }
  has_own_moisture = match plot.filled {
    some(mean) => moisture == F64(mean).to_fixed(2) and under("Moisture filled", row) == "yes"
    none => moisture == (reading?.to_fixed(2) else "") and under("Moisture filled", row) == ""
  }

  doubt = under("Doubt", row)
  under("Plot", row) == plot.cell.name
    and under("Variety", row) == plot.cell.variety
    and under("Range", row) == "{plot.spot.range}"
    and under("Column", row) == "{plot.spot.column}"
    and has_own_readings
    and has_own_yield
    and has_own_moisture
    and (if plot.doubt is some(own) { doubt == own.label and doubt != "" } else { doubt == "" })
    and under("Block", row) == (plot.cell.block else "")
}

fn yield_heading(settings: Settings) -> Text {
  moisture = settings.standard_moisture.text().without_trailing_zeros()
  "Yield ({settings.units.yield} at {moisture}%)"
}

// Every row has the same headings.
fn written(rows: [Headed], separator: csv.Separator) -> Text {
  headings = (rows.first() else panic("a plan has a plot")).map(((heading, _)) => heading)

  // A name such as 1-2 mustn't be taken for a date.
  formats = headings.map(heading => if heading is "Plot" | "Variety" | "Block" {
    csv.ColumnFormat.words
  } else {
    :general
  })

  var out = csv.Writer.for_people(separator, columns: formats)
  out.write_row(headings)
  for row in rows { out.write_row(row.map(((_, text)) => text)) }
  out.take_text()
}
