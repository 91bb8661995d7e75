// The files that leave the page.
import csv
import ./comparison { Comparison, used_plots }
import ./grain { Units }
import ./harvest { Harvest, Stop }
import ./report { Line }
import ./student { Level }
import ./wording

pub fn by_variety(harvest: Harvest, level: Level, separator: csv.Separator = ',') -> Text {
  headings: List<Text> = [
    "Variety", "Rank", yield_heading(harvest), "% of trial", "Std. error", "Moisture (%)",
    "Plots used", "Held back", "Missing", "Doubtful", "Adjusted", "With the best",
    "LSD ({level.label})", "CV (%)",
  ]

  rows = variety_rows(harvest, Comparison(used_plots(harvest.stops), level))
  written(headings, rows, csv.Writer.for_people(separator, columns: [:words]))
}

fn variety_rows(harvest: Harvest, compared: Comparison) -> List<List<Text>> {
  spec all = report.lines(harvest, compared)
  claim result.size == all.size
  claim every index, line in all { is_variety_row(result[index], line, harvest.settings.units) }

  // The LSD and the CV are on every row, and are blank if there are no margins.
  claim every row in result {
    row[12] == (report.lsd_text(harvest, compared) else "")
      and row[13] == (report.cv_text(harvest, compared) else "")
      and if compared.precision is not :known(_) { row[12] == "" and row[13] == "" }
  }

  fields = [
    "name", "rank", "mean", "percent", "error", "moisture", "measured", "held", "missing",
    "doubtful", "adjusted", "is_with_best",
  ]

  lsd = report.lsd_text(harvest, compared) else ""
  cv = report.cv_text(harvest, compared) else ""
  report.lines(harvest, compared)
    .map(line => fields.map(field => line.text(field, harvest.settings.units)) + [lsd, cv])
}

// A variety with no mean has a blank for its yield and its rank, and never a zero.
spec fn is_variety_row(row: [Text], line: Line, units: Units) -> Bool {
  [name, rank, mean, _, _, _, measured, held, missing, doubtful, adjusted, mark, _, _] =
    row else return false
  name == line.name
    and (if line.rank is some(place) { rank == "{place}" } else { rank == "" })
    and (if line.mean is some(amount) { mean == wording.yield(amount, units) } else { mean == "" })
    and measured == "{line.measured}"
    and held == "{line.held}"
    and missing == "{line.missing}"
    and doubtful == "{line.doubtful}"
    and (if line.adjusted is some(amount) {
      adjusted == wording.yield(amount, units)
    } else {
      adjusted == ""
    })
    and match line.is_with_best {
      some(true) => mark == "yes"
      some(false) => mark == "no"
      none => mark == ""
    }
}

// One row for each plot, in the order of the route, for a statistics program.
pub fn by_plot(harvest: Harvest) -> Text {
  units = harvest.settings.units
  headings: List<Text> = [
    "Plot", "Variety", "Range", "Column", "Weighings", "Weight ({units.weight})", "Moisture (%)",
    "Area (sq {units.length})", yield_heading(harvest), "Status", "Doubt", "Block",
    "Moisture filled",
  ]

  // A block's name, such as 1-2, is no more a date than a variety's is.
  formats = headings.map(heading => if heading is "Plot" | "Variety" | "Block" {
    csv.ColumnFormat.words
  } else {
    :general
  })

  written(headings, plot_rows(harvest), csv.Writer.for_people(',', columns: formats))
}

fn plot_rows(harvest: Harvest) -> List<List<Text>> {
  spec plots = harvest.stops.filter(stop => stop.cell.kind == :plot)
  claim result.size == plots.size
  claim every index, plot in plots { is_plot_row(result[index], plot, harvest.settings.units) }

  harvest.stops.filter(stop => stop.cell.kind == :plot).map(plot => plot_row(harvest, plot))
}

// Only a plot that was measured has a yield, and only one that's settled has any reading at all.
spec fn is_plot_row(row: [Text], plot: Stop, units: Units) -> Bool {
  [name, variety, range, column, weighings, weight, moisture, _, yield, status, doubt, block, _] =
    row else return false

  has_own_readings = match plot.fate {
    :weighed(load) => weighings == wording.numbers(load)
    else => weighings == "" and weight == "" and moisture == ""
  }

  has_own_yield = match plot.outcome {
    :measured(amount) => yield == wording.yield(amount, units) and status == "Used"
    :missing(gap) => yield == "" and status == gap.label and status != "Used"
  }

  // A moisture that's filled in never passes for a reading.
  reading = if plot.fate is :weighed(_) { plot.grain?.moisture } else { none }
  has_own_moisture = match plot.filled {
    some(mean) => moisture == F64(mean).to_fixed(2) and row[12] == "yes"
    none => moisture == (reading?.to_fixed(2) else "") and row[12] == ""
  }

  name == plot.cell.name
    and variety == plot.cell.variety
    and range == "{plot.spot.range}"
    and column == "{plot.spot.column}"
    and has_own_readings
    and has_own_yield
    and has_own_moisture
    and (if plot.doubt is some(own) { doubt == own.label and doubt != "" } else { doubt == "" })
    and block == (plot.cell.block else "")
}

fn plot_row(harvest: Harvest, stop: Stop) -> List<Text> {
  // The weight that a held plot shows is only a preview, and mustn't leave the page as a fact.
  settled = if stop.fate is :weighed(_) { stop.grain } else { none }

  [
    stop.cell.name,
    stop.cell.variety,
    "{stop.spot.range}",
    "{stop.spot.column}",
    if stop.fate is :weighed(load) { wording.numbers(load) } else { "" },
    settled.map(grain => grain.weight.text().without_trailing_zeros()) else "",
    if settled is none { "" } else { stop.moisture()?.to_fixed(2) else "" },
    harvest.settings.area_of(stop.cell).to_fixed(2),
    stop.outcome.yield().map(amount => wording.yield(amount, harvest.settings.units)) else "",
    if stop.outcome is :missing(gap) { gap.label } else { "Used" },
    stop.doubt?.label else "",
    stop.cell.block else "",
    if stop.filled is none { "" } else { "yes" },
  ]
}

fn yield_heading(harvest: Harvest) -> Text {
  moisture = harvest.settings.standard_moisture.text().without_trailing_zeros()
  "Yield ({harvest.settings.units.yield} at {moisture}%)"
}

fn written(headings: [Text], rows: [List<Text>], take out: csv.Writer) -> Text {
  out.write_row(headings)
  for row in rows { out.write_row(row) }
  out.take_text()
}
