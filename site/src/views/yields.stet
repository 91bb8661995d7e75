// Yields by variety.
import extra/data_table { column }
import ../rules/comparison { Comparison, used_plots }
import ../rules/grain { Precise }
import ../rules/harvest { Harvest }
import ../rules/report { Figure, Line, Span, Tally }
import ../rules/student { Level }
import ../rules/varieties
import ../rules/wording
import ./differences { BestMark, Differences }
import ./export_buttons { ExportButtons }
import ./filling { Filling }
import ./skipped_passes { SkippedPasses }

pub view Yields(harvest: Harvest, level: Level) {
  live units = harvest.settings.units
  live compared = Comparison(used_plots(harvest.stops), level)
  live lines = report.lines(harvest, @compared)
  live is_adjusted = harvest.plan.block_count() > 1 and not @compared.adjusted.is_empty()
  live main = if @is_adjusted { "adjusted" } else { "mean" }
  live span = report.span_of(@lines)
  live tally = report.tally(harvest)
  live trial_mean = varieties.trial_mean(harvest.stops)
  live columns = [
    column("name", "Variety", width: 140),
    column("rank", "Rank", width: 80, searchable: false),
    column(
      "adjusted",
      "Adjusted ({@units.yield})",
      hidden: not @is_adjusted,
      width: 112,
      searchable: false,
    ),
    column(
      "mean",
      "{if @is_adjusted { "Plain mean" } else { "Yield" }} ({@units.yield})",
      width: 120,
      searchable: false,
    ),
    column("spread", "Plots and their mean", width: 168, has_data: false),
    column("percent", "% of trial", width: 84, searchable: false),
    column("error", "Std. error", width: 80, searchable: false),
    column("moisture", "Moisture (%)", width: 100, searchable: false),
    column("used", "Plots used", width: 80, searchable: false),
    column("held", "Held back", width: 80, searchable: false),
    column("missing", "Missing", width: 90, searchable: false),
    column("doubtful", "Doubtful", width: 96, searchable: false),
  ]
  live table =
    data_table.table(@lines, line => line.name, @columns, default_sort: "-{@main}", is_paged: false)

  <div class="card stack">
    <Totals
      harvest={harvest}
      tally={@tally}
      trial_mean={@trial_mean}
      compared={@compared}
      level={level}
    />
    <Cautions tally={@tally}/>
    <SkippedPasses harvest={harvest}/>
    <Filling filled_count={@tally.filled}/>
    <Differences compared={@compared} level={level}/>
    <div class="row">
      <data_table.Search table={@table}/>
      <ExportButtons harvest={harvest} level={level}/>
    </div>
    <data_table.Table
      table={@table}
      label="Yields by variety"
      cards={false}
      class="pin-first wrapped-headings"
      style.max-height="75vh"
    >
      view cell(line, field) {
        if Figure.from_name(field) is some(figure) {
          text = line.text(figure, @units)
          is_doubtful = figure == :doubtful and line.doubtful > 0
          if figure == :rank and line.is_with_best == true { <BestMark/> }
          <span class.mean={field == @main} class.muted={text == "0"} class.danger={is_doubtful}>
            {if text.is_empty() { "–" } else { text }}
          </span>
        } else {
          <Spread line={line} span={@span} trial_mean={@trial_mean}/>
        }
      }
    </data_table.Table>
    <small class="muted">
      if @is_adjusted {
        "An adjusted yield is corrected for the blocks that a variety's used plots are in, and decides its rank and its % of trial. "
        "The standard error is that of the plain mean. "
      } else {
        "Each yield is the plain mean of the plots used, with no correction for blocks. "
      }
      "A dot is a plot, and the dashed line is the trial's mean. "
      "A doubtful plot is used, but may have the wrong grain. Choose it under Field to see why."
    </small>
  </div>
}

view Totals(
  harvest: Harvest,
  tally: Tally,
  trial_mean: Precise?,
  compared: Comparison,
  level: Level,
) {
  units = harvest.settings.units
  moisture = harvest.settings.standard_moisture.text().without_trailing_zeros()

  <dl class="stats">
    <div>
      <dt>"Trial mean"</dt>
      <dd>{trial_mean.map(mean => wording.yield(mean, units)) else "–"}</dd>
      <dd>"{units.yield} at {moisture}% moisture"</dd>
    </div>
    <div><dt>"Plots used"</dt><dd>"{tally.used}"</dd><dd>"of {tally.plots()}"</dd></div>
    <div><dt>"Held back"</dt><dd>"{tally.held}"</dd><dd>"until their counts agree"</dd></div>
    <div><dt>"Missing"</dt><dd>"{tally.missing}"</dd><dd>"left out, and never a zero"</dd></div>
    <div>
      <dt>"LSD ({level.label})"</dt>
      <dd>{report.lsd_text(harvest, compared) else "–"}</dd>
      <dd>"{units.yield}, a typical pair's margin"</dd>
    </div>
    <div>
      <dt>"CV"</dt>
      <dd>{report.cv_text(harvest, compared) else "–"}</dd>
      <dd>"% of the trial's mean"</dd>
    </div>
  </dl>
}

view Cautions(tally: Tally) {
  if tally.held > 0 {
    <p class="alert warning">
      "These yields leave out {tally.held.with_noun("plot that's", "plots that are")} held back. Settle the field to bring them in."
    </p>
  } else if not tally.is_settled {
    <p class="alert warning">
      "No plot is held back, but the list and the field still disagree. A pinned plot may have only part of its grain, or another's. Settle the field before you rely on these yields."
    </p>
  }
  if tally.alleys_with_grain > 0 {
    <p class="alert danger">
      "{tally.alleys_with_grain.with_noun("alley has", "alleys have")} grain, so some of these weights may be on the wrong plots."
    </p>
  }
}

view Spread(line: Line, span: Span, trial_mean: Precise?) {
  <span class="spread" aria-hidden="true">
    if trial_mean is some(mean) {
      <i class="trial-mean" style.left="{span.percent_along(F64(mean))}%"></i>
    }
    for i, amount in line.yields key i {
      <i class="dot" style.left="{span.percent_along(amount)}%"></i>
    }
    if line.mean is some(mean) {
      <i class="own-mean" style.left="{span.percent_along(F64(mean))}%"></i>
    }
  </span>
}
