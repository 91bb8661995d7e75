// A whole harvest, worked out: what each stop weighed, and what each plot yielded.
import ./doubts { Doubt, Doubts }
import ./grain { Grain, Settings, Yield }
import ./layout { Fate, Layout, Stretch, Load }
import ./log { Moisture, Weighing }
import ./moistures
import ./plan { Cell, Plan, Spot }
import ./repairs { Repair, Repairs }
import ./route { Driving, Route }

part proofs/harvest

// Why a stop has no yield.
pub table Gap | label: Str {
  held        | "Held back"
  skipped     | "Skipped"
  left_out    | "Left out"
  no_weight   | "No weight"
  empty       | "Weighs nothing"
  no_moisture | "No moisture"
  impossible  | "Impossible yield"
  not_a_plot  | "Not in the trial"
}

pub type Outcome = used(Yield) | missing(Gap)

pub fn Outcome.yield(self) -> Yield? {
  claim match self {
    :used(amount) => result == amount
    :missing(_) => result is none
  }

  if self is :used(amount) { amount } else { none }
}

// In a stretch that's held back, `grain` is only the preview's. It's always as it was weighed, and
// a moisture that's filled in is in `filled`.
pub type Stop {
  pub readonly spot: Spot,
  pub readonly cell: Cell,
  pub readonly fate: Fate,
  pub readonly grain: Grain?,
  pub readonly outcome: Outcome,
  pub readonly doubt: Doubt?,
  pub readonly filled: Moisture? = none,
}
  // Only a plot whose weighing is settled has a yield.
  claim if @outcome is :used(_) { @cell.kind == :plot and @fate is :weighed(_) }
  // It's reported as held back, or as skipped, just if it is.
  claim (@outcome == :missing(:held)) == (@fate is :held(_))
  claim (@outcome == :missing(:skipped)) == (@fate == :skipped)
  // Only a plot that's used has a doubt.
  claim @doubt is none or @outcome is :used(_)
  // A moisture is missing, or is filled in, only on a settled plot with a weight and no reading.
  claim if @outcome == :missing(:no_moisture) or @filled is not none {
    @cell.kind == :plot
      and @fate is :weighed(_)
      and @grain is some(sample)
      and sample.moisture is none
  }
  // A plot that's filled is used.
  claim @filled is none or @outcome is :used(_)

pub fn Stop.moisture(self) -> F64? {
  if @filled is some(moisture) { F64(moisture) } else { @grain?.moisture }
}

// `stops` are in the order of the route, and include those that were skipped.
pub data Harvest {
  plan: Plan,
  weighings: List<Weighing>,
  repairs: Repairs,
  settings: Settings,
  stops: List<Stop>,
  stretches: List<Stretch>,
}

pub fn Harvest.new(
  plan: Plan,
  weighings: [Weighing],
  driving: Driving,
  repairs: Repairs,
  settings: Settings,
) -> Harvest {
  // What the page shows and exports is just what the layout decided.
  claim result.stops.map(stop => stop.spot) == Route(plan, driving).spots
  claim every stop in result.stops {
    stop.fate == Layout(Route(plan, driving), weighings.size, repairs).fate(stop.spot)
  }

  claim every stop in result.stops {
    if repairs.has(:leave_out(stop.spot)) { stop.outcome is :missing(_) }
  }

  // Each stop has the plan's own cell, and the grain of its own weighings.
  claim every stop in result.stops {
    plan.cells.get(stop.spot) == stop.cell and has_own_grain(stop, weighings)
  }

  // A settled plot with a good weight and moisture gets their yield, for its own area.
  claim every stop in result.stops { has_own_yield(stop, repairs, settings) }

  // One that lacks only a moisture is reported as that, and nothing is filled in yet.
  claim every stop in result.stops {
    (stop.outcome == :missing(:no_moisture)) == lacks_only_moisture(stop, repairs, settings)
      and stop.filled is none
  }

  // A plot has a doubt just if it's used, and one of the layout's stretches gives cause for it.
  claim result.stretches == Layout(Route(plan, driving), weighings.size, repairs).stretches
  claim every stop in result.stops {
    stop.doubt == doubt_of(stop, result.stops, result.stretches, settings)
  }

  // Reports and later edits go by what it was worked out from.
  claim identical(result.plan, plan) and result.weighings == weighings
  claim result.repairs == repairs and result.settings == settings

  route = Route(plan, driving)
  layout = Layout(route, weighings.size, repairs)
  alleys_with_grain = route.spots.filter(
    spot => plan.cells.get(spot) is some(cell)
      and is_alley_with_grain(cell, grain_of(layout.fate(spot).shown(), weighings), settings)
  )

  in_doubt = Doubts(layout.stretches, Set.of(alleys_with_grain))
  var stops = List<Stop>()
  for spot in route.spots {
    cell = plan.cells.get(spot) else panic("a route has only the plan's spots")
    fate = layout.fate(spot)
    weighed = grain_of(fate.shown(), weighings)
    outcome = outcome_of(cell, fate, weighed, repairs.has(:leave_out(spot)), settings)
    doubt = if outcome is :used(_) { in_doubt.at(spot) } else { none }
    stops.push(Stop { spot, cell, fate, grain: weighed, outcome, doubt })
  }

  proof doubts_have_cause(stops, layout.stretches, Set.of(alleys_with_grain), in_doubt, settings)

  Harvest { plan, weighings, repairs, settings, stops, stretches: layout.stretches }
}

spec fn has_own_grain(stop: Stop, weighings: [Weighing]) -> Bool {
  load = stop.fate.shown() else return stop.grain is none
  load.first < load.end <= weighings.size
    and identical(stop.grain, grain.combine(weighings[load.first..load.end]))
}

spec fn has_own_yield(stop: Stop, repairs: Repairs, settings: Settings) -> Bool {
  if stop.cell.kind == :plot
      and stop.fate is :weighed(_)
      and not repairs.has(:leave_out(stop.spot))
      and stop.grain is some(sample)
      and not settings.is_nothing(sample.weight)
      and sample.moisture is some(moisture) {
    stop.outcome.yield() == settings.yield_of(stop.cell, sample.weight, moisture)
  } else {
    stop.outcome is :missing(_)
  }
}

spec fn lacks_only_moisture(stop: Stop, repairs: Repairs, settings: Settings) -> Bool {
  stop.cell.kind == :plot
    and stop.fate is :weighed(_)
    and not repairs.has(:leave_out(stop.spot))
    and stop.grain is some(sample)
    and not settings.is_nothing(sample.weight)
    and sample.moisture is none
}

spec fn doubt_of(stop: Stop, stops: [Stop], stretches: [Stretch], settings: Settings) -> Doubt? {
  if stop.outcome is :missing(_) { return none }
  if any stretch in stretches { doubts.is_held_beside(stretch, stop.spot) } { return :beside_held }
  has_alley_with_grain = any stretch in stretches {
    stretch.spots.has(stop.spot) and any other in stops {
      stretch.spots.has(other.spot) and casts_doubt(other, settings)
    }
  }

  if has_alley_with_grain { :alley_has_grain } else { none }
}

// An alley that has grain casts doubt on its stretch.
spec fn casts_doubt(stop: Stop, settings: Settings) -> Bool {
  stop.cell.kind == :alley and stop.grain is some(sample) and not settings.is_nothing(sample.weight)
}

pub fn is_alley_with_grain(cell: Cell, weighed: Grain?, settings: Settings) -> Bool {
  cell.kind == :alley and weighed is some(sample) and not settings.is_nothing(sample.weight)
}

pub fn grain_of(load: Load?, weighings: [Weighing]) -> Grain? {
  Load { first, end } = try load
  grain.combine(weighings[first..end])
}

fn outcome_of(
  cell: Cell,
  fate: Fate,
  weighed: Grain?,
  is_left_out: Bool,
  settings: Settings,
) -> Outcome {
  if fate is :held(_) { return :missing(:held) }
  if fate is :skipped { return :missing(:skipped) }
  if cell.kind != :plot { return :missing(:not_a_plot) }
  if is_left_out { return :missing(:left_out) }

  sample = weighed else return :missing(:no_weight)
  if settings.is_nothing(sample.weight) { return :missing(:empty) }
  moisture = sample.moisture else return :missing(:no_moisture)
  :used(settings.yield_of(cell, sample.weight, moisture) else return :missing(:impossible))
}

pub fn Harvest.with_moistures_filled(self) -> Harvest {
  claim identical(result, Harvest { ..self, stops: result.stops })
    and result.stops.size == @stops.size

  // Nothing changes for a plot that has its own reading, or that's missing for another reason.
  claim every index, was in @stops {
    if was.grain?.moisture is not none or was.outcome != :missing(:no_moisture) {
      identical(result.stops[index], was)
    }
  }

  // No stop moves, or gets other weighings.
  claim every index, was in @stops { is_laid_alike(was, result.stops[index]) }

  claim every index, was in @stops {
    if was.outcome == :missing(:no_moisture) { takes_its_mean(result.stops[index], self) }
  }

  // A filled plot has a doubt for just the same reasons as any other.
  claim every index, was in @stops {
    if was.outcome == :missing(:no_moisture) {
      result.stops[index].doubt == doubt_of(result.stops[index], @stops, @stretches, @settings)
    }
  }

  alleys_with_grain = @stops.filter(stop => is_alley_with_grain(stop.cell, stop.grain, @settings))
  in_doubt = Doubts(@stretches, Set.of(alleys_with_grain.map(alley => alley.spot)))
  means = moistures.by_variety(@stops)
  stops = @stops.map(stop => filled_in(stop, means.get(stop.cell.variety), in_doubt, @settings))
  Harvest { ..self, stops }
}

spec fn is_laid_alike(was: Stop, now: Stop) -> Bool {
  identical((was.spot, was.cell, was.fate, was.grain), (now.spot, now.cell, now.fate, now.grain))
}

// It yields what its own weight and area give at its variety's mean, if there is one.
spec fn takes_its_mean(plot: Stop, before: Harvest) -> Bool {
  readings = moistures.readings_of(plot.cell.variety, before.stops)
  hundredths = moistures.mean_of(readings) else return plot.outcome == :missing(:no_moisture)
  sample = plot.grain else return false
  any mean: Moisture {
    mean.units == hundredths
      and match before.settings.yield_of(plot.cell, sample.weight, F64(mean)) {
        some(amount) => plot.outcome == :used(amount) and plot.filled == mean
        none => plot.outcome == :missing(:impossible)
      }
  }
}

fn filled_in(stop: Stop, mean: Moisture?, in_doubt: Doubts, settings: Settings) -> Stop {
  if stop.outcome != :missing(:no_moisture) { return stop }
  moisture = mean else return stop
  sample = stop.grain else panic("a plot that lacks only a moisture has a weight")
  match settings.yield_of(stop.cell, sample.weight, F64(moisture)) {
    some(amount) => Stop {
      ..stop,
      outcome: :used(amount),
      doubt: in_doubt.at(stop.spot),
      filled: moisture,
    }
    none => Stop { ..stop, outcome: :missing(:impossible) }
  }
}

pub fn Harvest.stop_at(self, spot: Spot) -> read Stop? {
  @stops.first_where(stop => stop.spot == spot)
}

// The repairs that name a plot or a weighing that isn't there. Only a saved trial can have any.
pub fn Harvest.stray_repairs(self) -> List<Repair> {
  @repairs.all.filter(repair => not match repair {
    :pin(spot, weighing) => @plan.cells.has(spot) and weighing < @weighings.size
    :skip(spot) | :leave_out(spot) => @plan.cells.has(spot)
    :join(weighing) => 0 < weighing < @weighings.size
    :drop(weighing) => weighing < @weighings.size
  })
}

pub fn Harvest.variety_at(self, spot: Spot?) -> Text? {
  cell = try @plan.cells.get(try spot)
  if cell.kind == :plot { cell.variety } else { none }
}

// An alley with grain in it, or corn that weighs nothing, is a sign that the list has slipped.
pub fn Harvest.looks_wrong(self, stop: Stop) -> Bool {
  if stop.cell.kind == :alley { return is_alley_with_grain(stop.cell, stop.grain, @settings) }
  stop.grain is some(sample) and @settings.is_nothing(sample.weight)
}
