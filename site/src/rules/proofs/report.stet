// Which lines have the figures of a comparison.
part of report

// A variety with no yield never has one, and ranks never mix plain means with adjusted yields.
pub proof fn only_yields_are_compared(harvest: Harvest, level: Level) {
  spec plots = comparison.used_plots(harvest.stops)
  claim if Comparison(plots, level) returns compared {
    if lines(harvest, compared) returns all {
      every line in all { has_its_figures(line, compared) }
    }
  }

  prove every name: Text {
    has_yields(name, harvest.stops) == any plot in plots { plot.variety == name }
  } by {
    has_yields_just_if_used(name, harvest.stops)
  }
}

spec fn has_its_figures(line: Line, compared: Comparison) -> Bool {
  (line.rank is none) == (line.mean is none)
    and (line.adjusted is none) == (line.mean is none or compared.precision is :unlinked(_))
    and (line.is_with_best is none) == (line.mean is none or compared.precision is not :known(_))
}

spec fn has_yields(name: Str, stops: [Stop]) -> Bool {
  not varieties.plots_of(name, stops).filter_map(plot => plot.outcome.yield()).is_empty()
}

proof fn has_yields_just_if_used(name: Str, stops: [Stop]) {
  spec is_compared = any plot in comparison.used_plots(stops) { plot.variety == name }
  spec is_used = any stop in stops { stop.cell.variety == name and stop.outcome is :used(_) }

  claim has_yields(name, stops) == is_compared

  prove has_yields(name, stops) == is_used
}
