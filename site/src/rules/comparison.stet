// Compares the varieties within their blocks.
import ./fit { Fit, Observation, Unlinked }
import ./grain { Precise, Yield }
import ./harvest { Stop }

// All that the comparison knows of a plot.
pub data Used { variety: Text, block: Text?, amount: Yield }

pub fn used_plots(stops: [Stop]) -> List<Used> {
  stops.filter_map(stop => Used {
    variety: stop.cell.variety,
    block: stop.cell.block,
    amount: try stop.outcome.yield(),
  })
}

// Why some of the figures don't exist.
pub type Obstacle = no_yields | unlinked(Unlinked)

// `adjusted` has every variety that has a yield, or else none at all.
pub data Comparison { adjusted: Map<Text, Precise> = Map(), obstacle: Obstacle? = none }

pub fn Comparison.new(plots: [Used]) -> Comparison {
  if plots.is_empty() { return Comparison { obstacle: :no_yields } }
  (observations, bases) = within_blocks(plots)
  fitted = Fit(observations) catch pair { return Comparison { obstacle: :unlinked(pair) } }
  base = bases.sum(amount => F64(amount.units)) / F64(bases.size)
  Comparison {
    adjusted: Map.of(plots, plot => (plot.variety, cut(base + fitted.fitted(plot.variety)))),
  }
}

// Measures each yield, in millionths, from the first in its block, and gives those firsts too. So
// how good a block is never enters the fit, even as a rounding error.
fn within_blocks(plots: [Used]) -> (List<Observation>, List<Yield>) {
  var bases = Map<Text?, Yield>(), observations = List<Observation>()
  for Used { variety, block, amount } in plots {
    base = bases.get_or_insert(block, amount)
    observations.push(Observation { variety, block, amount: amount.units - base.units })
  }

  (observations, bases.values())
}

// A plain mean is cut at its last place. This is cut in the same way, but not for a float's own
// error, so that the two read the same wherever the blocks make no difference.
fn cut(millionths: F64) -> Precise {
  Precise.units((millionths + 0.0001).floor().to_int() else panic("a linked trial has a fit"))
}
