// The files that leave the page.
import csv
import ./harvest { Harvest, Stop }
import ./report
import ./wording

pub fn by_variety(harvest: Harvest, separator: csv.Separator = ',') -> Text {
  columns: List<(Text, Text)> = [
    ("name", "Variety"),
    ("rank", "Rank"),
    ("mean", yield_heading(harvest)),
    ("percent", "% of trial"),
    ("error", "Std. error"),
    ("moisture", "Moisture (%)"),
    ("measured", "Plots used"),
    ("held", "Held back"),
    ("missing", "Missing"),
  ]

  var out = csv.Writer.for_people(separator, columns: [:words])
  out.write_row(columns.map(((_, heading)) => heading))
  for line in report.lines(harvest) {
    out.write_row(columns.map(((field, _)) => line.text(field, harvest.settings.units)))
  }

  out.take_text()
}

// One row for each plot, in the order of the route, for a statistics program.
pub fn by_plot(harvest: Harvest) -> Text {
  units = harvest.settings.units
  var out = csv.Writer.for_people(',', columns: [:words, :words])
  out.write_row([
    "Plot", "Variety", "Range", "Column", "Weighings", "Weight ({units.weight})", "Moisture (%)",
    "Area (sq {units.length})", yield_heading(harvest), "Status",
  ])
  for stop in harvest.stops {
    if stop.cell.kind == :plot { out.write_row(plot_row(harvest, stop)) }
  }

  out.take_text()
}

fn plot_row(harvest: Harvest, stop: Stop) -> List<Text> {
  // The weight that a held plot shows is only a preview, and mustn't leave the page as a fact.
  settled = if stop.fate is :weighed(_) { stop.grain } else { none }

  [
    stop.cell.name,
    stop.cell.variety,
    "{stop.spot.range}",
    "{stop.spot.column}",
    if stop.fate is :weighed(load) { wording.numbers(load) } else { "" },
    settled.map(grain => grain.weight.text().without_trailing_zeros()) else "",
    settled?.moisture?.to_fixed(2) else "",
    harvest.settings.area_of(stop.cell).to_fixed(2),
    stop.outcome.yield().map(amount => wording.yield(amount, harvest.settings.units)) else "",
    if stop.outcome is :missing(gap) { gap.label } else { "Used" },
  ]
}

fn yield_heading(harvest: Harvest) -> Text {
  moisture = harvest.settings.standard_moisture.text().without_trailing_zeros()
  "Yield ({harvest.settings.units.yield} at {moisture}%)"
}
