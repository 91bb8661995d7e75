// Yields by variety.
import ./grain { Precise, Yield }
import ./harvest { Stop }

// `yields` has one item for each plot that was used, and `mean` is their average.
pub data Variety {
  name: Text,
  plots: List<Stop>,
  yields: List<Yield>,
  mean: Precise?,
  adjusted: Precise?,
}

// What it's ranked by. Plain means decide where there are no adjusted yields.
pub fn Variety.standing(self) -> Precise? {
  if @adjusted is none { @mean } else { @adjusted }
}

// The highest comes first, and those with no yield come last, since an adjusted one can be below 0.
pub fn ranked(stops: [Stop], adjusted: Map<Text, Precise> = Map()) -> List<Variety> {
  claim every variety in result { is_summary(variety, stops) }
  claim every variety in result { variety.adjusted == adjusted.get(variety.name) }

  // No variety goes unreported, even if all of its plots are missing.
  claim every stop in stops {
    if stop.cell.kind == :plot {
      any variety in result { variety.name == stop.cell.variety }
    }
  }

  // None is reported twice, and neither an alley nor a border passes for one.
  claim every a in 0..result.size {
    every b in 0..a { result[a].name != result[b].name }
  }

  claim every variety in result { not variety.plots.is_empty() }

  claim every a in 0..result.size {
    every b in 0..a {
      if result[a].standing() is some(lower) {
        result[b].standing() is some(higher) and lower <= higher
      }
    }
  }

  var found = List<Variety>()
  for stop in stops {
    if stop.cell.kind == :plot and not found.any(variety => variety.name == stop.cell.variety) {
      found.push(summarize(stop.cell.variety, stops, adjusted.get(stop.cell.variety)))
    }
  }

  found.sorted_by(
    variety => (variety.standing() is none, -(variety.standing()?.units else 0), variety.name[..])
  )
}

fn summarize(name: Str, stops: [Stop], adjusted: Precise?) -> Variety {
  claim result.name == name and result.adjusted == adjusted and is_summary(result, stops)

  plots = stops.filter(stop => stop.cell.kind == :plot and stop.cell.variety == name)
  yields = plots.filter_map(plot => plot.outcome.yield())
  Variety { name, plots, yields, mean: mean_of(yields), adjusted }
}

pub spec fn plots_of(name: Str, stops: [Stop]) -> [Stop] {
  stops.filter(stop => stop.cell.kind == :plot and stop.cell.variety == name)
}

pub spec fn is_summary(variety: Variety, stops: [Stop]) -> Bool {
  own = plots_of(variety.name, stops)
  identical(variety.plots[..], own)
    and variety.yields == own.filter_map(plot => plot.outcome.yield())
    and is_mean(variety.mean, variety.yields)
}

// It's the sum over the count, to its last place. With nothing to average, there's no mean.
pub spec fn is_mean(mean: Precise?, yields: [Yield]) -> Bool {
  total = yields.sum(amount => amount.units)
  match mean {
    none => yields.is_empty()
    some(value) => value.units * yields.size <= total < (value.units + 1) * yields.size
  }
}

pub fn mean_of(yields: [Yield]) -> Precise? {
  claim is_mean(result, yields)

  // Nothing drags a variety below the worst plot that was used.
  claim if result is some(mean) {
    any amount in yields { amount <= mean }
  }

  if yields.is_empty() { return none }
  Precise.units(yields.sum(amount => amount.units) / yields.size)
}

// The mean of every used plot in the trial.
pub fn trial_mean(stops: [Stop]) -> Precise? {
  claim is_mean(result, stops.filter_map(stop => stop.outcome.yield()))

  // No missing plot drags it below the worst that was used.
  claim (result is none) == every stop in stops { stop.outcome is :missing(_) }
  claim if result is some(mean) {
    any stop in stops { stop.outcome is :used(amount) and amount <= mean }
  }

  mean_of(stops.filter_map(stop => stop.outcome.yield()))
}

// Rounding the plots' yields can part two equal means by this much.
const rounding: Precise = 0.000002

// Varieties that tie share a rank.
pub fn Variety.rank_among(self, all: [Variety]) -> Int? {
  own = try @standing()
  1 + all.count(
    other => other.standing() is some(theirs) and theirs.units - own.units > rounding.units
  )
}

pub fn Variety.standard_error(self) -> F64? {
  if @yields.size < 2 { return none }
  (mean, count) = (F64(try @mean), F64(@yields.size))
  squares = @yields.sum(amount => (F64(amount) - mean) * (F64(amount) - mean))
  (squares / (count - 1.0) / count).sqrt()
}

// The mean moisture at harvest of the plots that were used.
pub fn Variety.moisture(self) -> F64? {
  used = @plots.filter(plot => plot.outcome is :used(_))
  moistures = used.filter_map(plot => plot.moisture())
  if moistures.is_empty() { none } else { moistures.sum() / F64(moistures.size) }
}

pub fn Variety.held_count(self) -> Int { @plots.count(plot => plot.outcome == :missing(:held)) }
