// The results, as they're shown and exported.
import fields
import ./comparison { Comparison, Margins }
import ./grain { Precise, Units }
import ./harvest { Harvest, Stop, is_alley_with_grain }
import ./student { Level }
import ./varieties { Variety }
import ./wording

part proofs/report

// Each of the trial's plots is in just one of the first three counts.
pub data Tally {
  used: Int,
  held: Int,
  missing: Int,
  filled: Int,
  alleys_with_grain: Int,
  is_settled: Bool,
}

pub fn Tally.plots(self) -> Int { @used + @held + @missing }

pub fn tally(harvest: Harvest) -> Tally {
  claim are_counts_of(
    harvest.stops.filter(stop => stop.cell.kind == :plot),
    result.used,
    result.held,
    result.missing,
  )

  claim result.filled == harvest.stops.count(stop => stop.filled is not none)

  // The warning counts every alley that was settled with grain in it, and nothing else.
  claim result.alleys_with_grain == harvest.stops.count(
    stop => stop.cell.kind == :alley
      and stop.fate is :weighed(_)
      and stop.grain is some(sample)
      and not harvest.settings.is_nothing(sample.weight)
  )

  plots = harvest.stops.filter(stop => stop.cell.kind == :plot)
  used = plots.count(plot => plot.outcome is :used(_))
  held = plots.count(plot => plot.outcome == :missing(:held))
  filled = harvest.stops.count(stop => stop.filled is not none)

  // An alley that's held back casts no doubt on the yields that are counted.
  alleys_with_grain = harvest.stops.count(
    stop => stop.fate is :weighed(_)
      and is_alley_with_grain(stop.cell, stop.grain, harvest.settings)
  )

  proof counts_add_up(plots)

  // A stretch can disagree and have no plot to hold back, as between two pins side by side.
  is_settled = not harvest.stretches.any(stretch => stretch.is_held)
  missing = plots.size - used - held
  Tally { used, held, missing, filled, alleys_with_grain, is_settled }
}

spec fn are_counts_of(plots: [Stop], used: Int, held: Int, missing: Int) -> Bool {
  used == plots.count(plot => plot.outcome is :used(_))
    and held == plots.count(plot => plot.fate is :held(_))
    and missing == plots.count(plot => plot.outcome is :missing(_) and plot.fate is not :held(_))
}

proof fn counts_add_up(plots: [Stop]) {
  spec used = plots.count(plot => plot.outcome is :used(_))
  spec held = plots.count(plot => plot.outcome == :missing(:held))
  claim are_counts_of(plots, used, held, plots.size - used - held)
  claim plots.filter_map(plot => plot.outcome.yield()).size == used

  if not plots.is_empty() { counts_add_up(plots[..plots.size - 1]) }
}

// `percent` is of the trial's mean.
pub data Line {
  rank: Int?,
  name: Text,
  mean: Precise?,
  adjusted: Precise?,
  percent: F64?,
  error: F64?,
  moisture: F64?,
  used: Int,
  held: Int,
  missing: Int,
  doubtful: Int,
  yields: List<F64>,
  is_with_best: Bool? = none,
}

pub Line is fields.Fields

// `compared` is the harvest's own, which is worked out once for the lines and for the totals.
pub fn lines(harvest: Harvest, compared: Comparison) -> List<Line> {
  claim are_lines_of(result, harvest.stops)
  claim every line in result { line.adjusted == compared.adjusted.get(line.name) }
  claim every line in result { is_marked(line, result, compared) }

  // No line is below one that it beat, or below one that has no yield.
  claim every later in 0..result.size {
    every earlier in 0..later { is_in_order(result[earlier], result[later]) }
  }

  unmarked = unmarked_lines(harvest, compared.adjusted)
  margins = compared.margins() else return unmarked
  leaders = unmarked.filter(line => line.rank == 1)
  marked = unmarked.map(line => Line { ..line, is_with_best: mark_of(line, leaders, margins) })

  // Marking the lines changes no rank, and the same ones lead.
  prove every line in unmarked {
    if standing_of(line) is some(own) { count_above(own, marked) == count_above(own, unmarked) }
  }

  prove every leader in leaders {
    any line in marked {
      line.rank == 1 and line.name == leader.name and line.adjusted == leader.adjusted
    }
  }

  prove every line in marked {
    if line.rank == 1 {
      any leader in leaders {
        line.name == leader.name and line.adjusted == leader.adjusted
      }
    }
  }

  marked
}

fn mark_of(line: Line, leaders: [Line], margins: Margins) -> Bool? {
  claim (result is none) == (line.adjusted is none)
  claim if result is some(is_with) {
    is_with == (line.rank == 1 or any leader in leaders { is_within_margin(line, leader, margins) })
  }

  own = try line.adjusted
  line.rank == 1
    or leaders.any(
      leader => leader.adjusted is some(best)
        and F64(best) - F64(own) <= margins.between(leader.name, line.name)
    )
}

fn unmarked_lines(harvest: Harvest, adjusted: Map<Text, Precise>) -> List<Line> {
  claim are_lines_of(result, harvest.stops)
  claim every line in result {
    line.adjusted == adjusted.get(line.name) and line.is_with_best is none
  }

  claim every later in 0..result.size {
    every earlier in 0..later { is_in_order(result[earlier], result[later]) }
  }

  all = varieties.ranked(harvest.stops, adjusted: adjusted)
  trial_mean = varieties.trial_mean(harvest.stops)
  prove every variety in all {
    are_counts_of(
      variety.plots,
      variety.yields.size,
      variety.held_count(),
      variety.plots.size - variety.yields.size - variety.held_count(),
    )
  } by {
    counts_add_up(variety.plots)
  }

  all.map(variety => Line {
    rank: variety.rank_among(all),
    name: variety.name,
    mean: variety.mean,
    adjusted: variety.adjusted,
    percent: percent_of(variety, trial_mean),
    error: variety.standard_error(),
    moisture: variety.moisture(),
    used: variety.yields.size,
    held: variety.held_count(),
    missing: variety.plots.size - variety.yields.size - variety.held_count(),
    doubtful: variety.plots.count(plot => plot.doubt is not none),
    yields: variety.yields.map(amount => F64(amount)),
  })
}

// Each variety of the trial has one line, and there are no others.
pub spec fn are_lines_of(all: [Line], stops: [Stop]) -> Bool {
  has_each = every stop in stops {
    if stop.cell.kind == :plot {
      any line in all { line.name == stop.cell.variety }
    }
  }

  has_none_twice = every a in 0..all.size {
    every b in 0..a { all[a].name != all[b].name }
  }

  has_each
    and has_none_twice
    and every line in all { is_line_of(line, stops) and is_ranked(line, all) }
}

// Its mean is of the variety's own plots that were used, and it counts each of the others.
spec fn is_line_of(line: Line, stops: [Stop]) -> Bool {
  own = varieties.plots_of(line.name, stops)
  not own.is_empty()
    and varieties.is_mean(line.mean, own.filter_map(plot => plot.outcome.yield()))
    and are_counts_of(own, line.used, line.held, line.missing)
    and line.doubtful == own.count(plot => plot.doubt is not none)
}

// Its rank is one more than the number that beat it by over two millionths. With no yield, it has
// no rank.
spec fn is_ranked(line: Line, all: [Line]) -> Bool {
  own = standing_of(line) else return line.rank is none
  line.rank is some(rank) and rank == 1 + count_above(own, all)
}

spec fn count_above(own: Precise, all: [Line]) -> Int {
  all.count(other => standing_of(other) is some(theirs) and theirs.units - own.units > 2)
}

spec fn is_in_order(earlier: Line, later: Line) -> Bool {
  lower = standing_of(later) else return true
  standing_of(earlier) is some(higher) and lower <= higher
}

// It's with the best if it ranks 1, or trails one that does by no more than their own margin. With
// no margins, or no adjusted yield, it's neither with them nor behind.
spec fn is_marked(line: Line, all: [Line], compared: Comparison) -> Bool {
  :known(margins) = compared.precision else return line.is_with_best is none
  if line.adjusted is none { return line.is_with_best is none }
  is_close = any other in all { other.rank == 1 and is_within_margin(line, other, margins) }
  line.is_with_best == some(line.rank == 1 or is_close)
}

spec fn is_within_margin(line: Line, other: Line, margins: Margins) -> Bool {
  (line.adjusted, other.adjusted) is (some(own), some(best))
    and F64(best) - F64(own) <= margins.between(other.name, line.name)
}

spec fn standing_of(line: Line) -> Precise? {
  if line.adjusted is some(amount) { amount } else { line.mean }
}

fn percent_of(variety: Variety, trial_mean: Precise?) -> F64? {
  100.0 * F64(try variety.standing()) / F64(try trial_mean)
}

// Each is named for its field of Line, since a table on the page knows its columns by those names.
pub type Figure =
  | rank
  | name
  | mean
  | adjusted
  | is_with_best
  | percent
  | error
  | moisture
  | used
  | held
  | missing
  | doubtful

// It's empty where there's no figure, so that no spreadsheet takes it for a zero.
pub fn Line.text(self, figure: Figure, units: Units) -> Text {
  match figure {
    :rank => @rank.map(rank => "{rank}") else ""
    :name => @name
    :mean => @mean.map(mean => wording.yield(mean, units)) else ""
    :adjusted => @adjusted.map(amount => wording.yield(amount, units)) else ""
    :is_with_best => @is_with_best.map(is_with => if is_with { "yes" } else { "no" }) else ""
    :percent => @percent?.to_fixed(0) else ""
    :error => @error?.to_fixed(units.places) else ""
    :moisture => @moisture?.to_fixed(1) else ""
    :used => "{@used}"
    :held => "{@held}"
    :missing => "{@missing}"
    :doubtful => "{@doubtful}"
  }
}

// These two are of the whole trial, and are none where they don't exist.
pub fn lsd_text(harvest: Harvest, compared: Comparison) -> Text? {
  compared.margins()?.lsd().to_fixed(harvest.settings.units.places)
}

pub fn cv_text(harvest: Harvest, compared: Comparison) -> Text? {
  compared.margins()?.cv(try varieties.trial_mean(harvest.stops)).to_fixed(1)
}

// The lowest and the highest of the plots' yields.
pub data Span { low: F64, high: F64 }

pub fn span_of(all: [Line]) -> Span {
  yields = all.flat_map(line => line.yields)
  Span { low: yields.min() else 0.0, high: yields.max() else 0.0 }
}

pub fn Span.percent_along(self, amount: F64) -> F64 {
  if @high > @low { (1000.0 * (amount - @low) / (@high - @low)).round() / 10.0 } else { 50.0 }
}
