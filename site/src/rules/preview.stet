// Says how a paste has been understood, so that a wrong column is seen before it's used.
import ./grain { Units }
import ./log
import ./plan { Kind, Plan }
import ./plan_text
import ./plan_usage { Usage }
import ./wording

pub const log_example = "weight, moisture\n24.6, 18.2\n0.1, 0\n26.3, 19.0"

pub const plan_example =
  "plot, range, column, variety\n101, 1, 1, Amber 104\n, 2, 1, alley\n201, 3, 1, Loess 109"

// A caution is worth reading, but stops nothing.
pub data Preview { message: Text, caution: Text = "", is_usable: Bool = false }

pub fn of_log(text: Str, units: Units) -> Preview {
  found = log.read(text, units) catch e { return Preview { message: e.message } }
  first = wording.reading(grain.combine(found.weighings[..1]), units)
  count = found.weighings.size.with_noun("weighing", "weighings")
  Preview { message: "{count}, starting with {first}.", is_usable: true }
}

pub fn of_plan(text: Str, units: Units) -> Preview {
  reading = plan_text.read(text, units) catch e { return Preview { message: e.message } }
  usage = reading.usage else return Preview { message: extent(reading.plan), is_usable: true }
  Preview {
    message: "{extent(reading.plan)} {source_of_sizes(reading.plan, usage)}",
    caution: left_out(usage),
    is_usable: true,
  }
}

fn extent(found: Plan) -> Text {
  blocks = found.block_count().with_noun("block", "blocks")
  counts = Kind.all.map(kind => {
    count = found.cells.count((_, cell) => cell.kind == kind).with_noun(kind.name, "{kind.name}s")
    if kind == :plot { "{count} in {blocks}" } else { count }
  })

  ranges = found.ranges.size.with_noun("range", "ranges")
  columns = found.columns.size.with_noun("column", "columns")
  "{ranges} by {columns}: {counts.join(", ")}."
}

fn left_out(usage: Usage) -> Text {
  var sentences = List<Text>()
  if usage.lines_above > 0 {
    lines =
      usage.lines_above.with_noun("line above the headings was", "lines above the headings were")
    sentences.push("{lines} passed over.")
  }

  if not usage.unused.is_empty() { sentences.push("Not used: {wording.listed(usage.unused)}.") }
  sentences.join(" ")
}

fn source_of_sizes(found: Plan, usage: Usage) -> Text {
  if usage.sizes.is_empty() { return "The size entered below applies to every plot." }
  has_gaps = found.cells.any(
    (_, cell) => cell.kind == :plot
      and cell.area is none
      and (cell.length is none or cell.width is none)
  )
  rest = if has_gaps { ", and the rest from the size entered below" } else { "" }
  "Plot sizes come from {wording.listed(usage.sizes)}{rest}."
}
