// Compares the varieties within their blocks.
import ./fit { Fit, Observation, Unlinked }
import ./grain { Precise, Yield }
import ./harvest { Stop }
import ./student { Level }

part proofs/comparison

// All that the comparison knows of a plot.
pub data Used { variety: Text, block: Text?, amount: Yield }

pub fn used_plots(stops: [Stop]) -> List<Used> {
  // It has each plot that has a yield, even a doubtful one, and nothing else.
  spec used = stops.filter(stop => stop.outcome is :used(_))
  claim result.size == used.size
  claim every index, stop in used {
    result[index].variety == stop.cell.variety
      and result[index].block == stop.cell.block
      and stop.outcome == :used(result[index].amount)
  }

  stops.filter_map(stop => Used {
    variety: stop.cell.variety,
    block: stop.cell.block,
    amount: try stop.outcome.yield(),
  })
}

// How large a difference has to be to be real, or why that can't be told.
pub type Precision = known(Margins) | no_yields | unlinked(Unlinked) | one_variety | no_freedom

// `adjusted` has every variety that has a yield, or else none at all.
pub type Comparison {
  pub readonly adjusted: Map<Text, Precise> = Map(),
  pub readonly precision: Precision,
}

pub fn Comparison.new(plots: [Used], level: Level) -> Comparison {
  claim every name: Text {
    result.adjusted.has(name)
      == (result.precision is not :unlinked(_) and any plot in plots { plot.variety == name })
  }

  if plots.is_empty() { return Comparison { precision: :no_yields } }
  (observations, bases) = within_blocks(plots)
  fitted = Fit(observations) catch pair { return Comparison { precision: :unlinked(pair) } }
  base = bases.sum(amount => F64(amount.units)) / F64(bases.size)
  Comparison {
    adjusted: Map.of(plots, plot => (plot.variety, cut(base + fitted.fitted(plot.variety)))),
    precision: precision_of(fitted, level),
  }
}

pub fn Comparison.margins(self) -> read Margins? {
  if @precision is :known(margins) { margins } else { none }
}

// `deviation` is the root of the error mean square.
pub type Margins { fit: Fit, deviation: F64, t: F64 }

fn precision_of(take fitted: Fit, level: Level) -> Precision {
  if fitted.varieties().size < 2 { return :one_variety }
  if fitted.freedom < 1 { return :no_freedom }
  deviation = (fitted.squared_residuals / F64(fitted.freedom)).sqrt() / 1e6
  t = student.two_sided_t(level, fitted.freedom)
  :known(Margins { fit: fitted, deviation, t })
}

pub fn Margins.between(self, one: Str, other: Str) -> F64 {
  @t * @deviation * @fit.pair_variance(one, other).sqrt()
}

pub fn Margins.lsd(self) -> F64 { @t * @deviation * @fit.mean_pair_variance().sqrt() }

pub fn Margins.cv(self, trial_mean: Precise) -> F64 { 100.0 * @deviation / F64(trial_mean) }

// Measures each yield, in millionths, from the first in its block, and gives those firsts too. So
// how good a block is never enters the fit, even as a rounding error.
fn within_blocks(plots: [Used]) -> (List<Observation>, List<Yield>) {
  claim result.0 == plots.map(plot => measured_from_first(plot, plots))

  var bases = Map<Text?, Yield>(), observations = List<Observation>()
  for index, Used { variety, block, amount } in plots {
    invariant every name: Text? {
      bases.get(name) == plots[..index].first_where(plot => plot.block == name)?.amount
    }

    base = bases.get_or_insert(block, amount)
    observations.push(Observation { variety, block, amount: amount.units - base.units })
  }

  (observations, bases.values())
}

spec fn measured_from_first(plot: Used, plots: [Used]) -> Observation {
  first = plots.first_where(other => other.block == plot.block) else plot
  Observation {
    variety: plot.variety,
    block: plot.block,
    amount: plot.amount.units - first.amount.units,
  }
}

// A plain mean is cut at its last place. This is cut in the same way, but not for a float's own
// error, so that the two read the same wherever the blocks make no difference.
fn cut(millionths: F64) -> Precise {
  Precise.units((millionths + 0.0001).floor().to_int() else panic("a linked trial has a fit"))
}
