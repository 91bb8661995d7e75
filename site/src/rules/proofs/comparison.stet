// The two rules that must always hold of a comparison.
part of comparison

// A stop with no yield could as well not be there, wherever it is and whatever it weighed.
pub proof fn an_unused_plot_changes_nothing(stops: [Stop], fewer: [Stop], at: Size, level: Level) {
  require at < stops.size and stops[at].outcome is :missing(_)
  require identical(fewer, stops[..at] + stops[at + 1..])

  claim identical(Comparison(used_plots(stops), level), Comparison(used_plots(fewer), level))
}

// The fit is given just the same numbers, so every margin and the LSD are the same to the last bit.
pub proof fn raising_a_block_changes_no_margin(
  before: [Used],
  after: [Used],
  block: Text?,
  rise: Int,
  level: Level,
) {
  require after.size == before.size
  require every index, plot in before {
    after[index].variety == plot.variety
      and after[index].block == plot.block
      and after[index].amount.units
        == plot.amount.units + if plot.block == block { rise } else { 0 }
  }

  claim within_blocks(after).0 == within_blocks(before).0
  claim if Comparison(before, level) returns was {
    if Comparison(after, level) returns now { identical(now.precision, was.precision) }
  }
}
