// The results, as they're shown and exported.
import fields
import ./grain { Precise, Units }
import ./harvest { Harvest }
import ./varieties { Variety }
import ./wording

// Each of the trial's plots is in just one of the first three counts.
pub data Tally { measured: Int, held: Int, missing: Int, alleys_with_grain: Int }

pub fn Tally.plots(self) -> Int { @measured + @held + @missing }

pub fn tally(harvest: Harvest) -> Tally {
  plots = harvest.stops.filter(stop => stop.cell.kind == :plot)
  measured = plots.count(plot => plot.outcome is :measured(_))
  held = plots.count(plot => plot.outcome == :missing(:held))

  // An alley that's held back casts no doubt on the yields that are counted.
  alleys_with_grain = harvest.stops.count(
    stop => stop.cell.kind == :alley and stop.fate is :weighed(_) and harvest.looks_wrong(stop)
  )

  Tally { measured, held, missing: plots.size - measured - held, alleys_with_grain }
}

// `percent` is of the trial's mean.
pub data Line {
  rank: Int?,
  name: Text,
  mean: Precise?,
  percent: F64?,
  error: F64?,
  moisture: F64?,
  measured: Int,
  held: Int,
  missing: Int,
  yields: List<F64>,
}

pub Line is fields.Fields

pub fn lines(harvest: Harvest) -> List<Line> {
  all = varieties.ranked(harvest.stops)
  trial_mean = varieties.trial_mean(harvest.stops)
  all.map(variety => Line {
    rank: variety.rank_among(all),
    name: variety.name,
    mean: variety.mean,
    percent: percent_of(variety, trial_mean),
    error: variety.standard_error(),
    moisture: variety.moisture(),
    measured: variety.yields.size,
    held: variety.held_count(),
    missing: variety.plots.size - variety.yields.size - variety.held_count(),
    yields: variety.yields.map(amount => F64(amount)),
  })
}

fn percent_of(variety: Variety, trial_mean: Precise?) -> F64? {
  100.0 * F64(try variety.mean) / F64(try trial_mean)
}

// It's empty where there's no figure, so that no spreadsheet takes it for a zero.
pub fn Line.text(self, field: Str, units: Units) -> Text {
  match field {
    "rank" => @rank.map(rank => "{rank}") else ""
    "name" => @name
    "mean" => @mean.map(mean => wording.yield(mean, units)) else ""
    "percent" => @percent?.to_fixed(0) else ""
    "error" => @error?.to_fixed(units.places) else ""
    "moisture" => @moisture?.to_fixed(1) else ""
    "measured" => "{@measured}"
    "held" => "{@held}"
    "missing" => "{@missing}"
    else => panic("a line has no such figure")
  }
}

// The lowest and the highest of the plots' yields.
pub data Span { low: F64, high: F64 }

pub fn span_of(all: [Line]) -> Span {
  yields = all.flat_map(line => line.yields)
  Span { low: yields.min() else 0.0, high: yields.max() else 0.0 }
}

pub fn Span.percent_along(self, amount: F64) -> F64 {
  if @high > @low { (1000.0 * (amount - @low) / (@high - @low)).round() / 10.0 } else { 50.0 }
}
