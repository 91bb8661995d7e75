// Everything that the agronomist has entered. The rest is worked out from this.
import json { Json }
import ./earlier_trials
import ./edits
import ./grain { Settings }
import ./harvest { Harvest }
import ./log { Weighing }
import ./plan { Plan, Spot }
import ./repairs { Repair, Repairs }
import ./route { Driving }
import ./student { Level }

pub data Trial {
  name: Text = "",
  plan_text: Text = "",
  log_text: Text = "",
  settings: Settings = Settings {},
  driving: Driving = Driving {},
  repairs: Repairs = Repairs(),
  passes_over_title: Bool = false,
  level: Level = :five_percent,
  fills_moistures: Bool = false,
  finds_notes_in_cells: Bool = false,
  prefers_plain_headings: Bool = false,
}

// These three flags say which rules read its text, as earlier_trials.stet explains. A file has them
// under their first names.
pub Trial is Json {
  passes_over_title as "has_title"
  finds_notes_in_cells as "has_notes_in_cells"
  prefers_plain_headings as "has_lookalike_headings"
}

// Fails if the plan or the log can't be read.
pub fn Trial.harvest(self) -> Harvest {
  plan = earlier_trials.read_plan(self)
  weighings = earlier_trials.read_list(self).weighings
  as_weighed = Harvest(plan, weighings, @driving, @repairs, @settings)
  if @fills_moistures { as_weighed.with_moistures_filled() } else { as_weighed }
}

// Any JSON object would read as a blank trial, so it has to have a plan and a log that work.
pub fn Trial.from_file(text: Str) -> Trial? {
  found = try json.try_decode<Trial>(text)
  _ = found.harvest() catch _ { return none }
  found
}

// The repairs that would come to mean another plot or another weighing, if the plan and the log
// were replaced with these. A pin that kept its number after a line was deleted would have shifted.
pub fn stale_repairs(harvest: Harvest, plan: Plan, weighings: [Weighing]) -> List<Repair> {
  claim every repair in result { harvest.repairs.has(repair) }

  // A repair that's kept names a plot and a line that read the same, and the line hasn't moved.
  claim every repair in harvest.repairs.all {
    if not result.has(repair) {
      names_same_plot(repair, harvest.plan, plan)
        and names_same_line(repair, harvest.weighings, weighings)
    }
  }

  // With the plan as it was, but for its blocks and sizes, a repair outlasts another line's
  // correction, or an edit further down.
  claim every repair in result {
    is_plan_edited(repair, harvest.plan, plan)
      or is_line_edited(repair, harvest.weighings, weighings)
  }

  harvest.repairs.all.filter(repair => not match repair {
    :pin(spot, at) =>
      is_same_cell(harvest.plan, plan, spot) and is_same_weighing(harvest.weighings, weighings, at)
    :skip(spot) | :leave_out(spot) => is_same_cell(harvest.plan, plan, spot)
    :drop(at) => is_same_weighing(harvest.weighings, weighings, at)
    :join(at) => is_same_weighing(harvest.weighings, weighings, at)
      and (at == 0 or edits.has_stayed(harvest.weighings, weighings, at - 1))
  })
}

spec fn spot_of(repair: Repair) -> Spot? {
  match repair {
    :pin(spot, _) | :skip(spot) | :leave_out(spot) => spot
    :join(_) | :drop(_) => none
  }
}

spec fn line_of(repair: Repair) -> Size? {
  match repair {
    :pin(_, at) | :join(at) | :drop(at) => at
    :skip(_) | :leave_out(_) => none
  }
}

spec fn names_same_plot(repair: Repair, before: Plan, after: Plan) -> Bool {
  spot = spot_of(repair) else return true
  before.cells.get(spot) is some(was)
    and after.cells.get(spot) is some(now)
    and (was.kind, was.name, was.variety) == (now.kind, now.name, now.variety)
}

// A join also depends on the line that it's joined to.
spec fn names_same_line(repair: Repair, before: [Weighing], after: [Weighing]) -> Bool {
  at = line_of(repair) else return true
  at < before.size
    and after.get(at) == before[at]
    and not edits.has_moved(before, after, at)
    and if repair is :join(_) and at > 0 { not edits.has_moved(before, after, at - 1) }
}

spec fn is_plan_edited(repair: Repair, before: Plan, after: Plan) -> Bool {
  spot = spot_of(repair) else return false
  not before.cells.has(spot) or any other, was in before.cells {
    not (after.cells.get(other) is some(now)
      and (was.kind, was.name, was.variety) == (now.kind, now.name, now.variety))
  }
}

spec fn is_line_edited(repair: Repair, before: [Weighing], after: [Weighing]) -> Bool {
  at = line_of(repair) else return false
  at >= before.size or after.get(at) != before[at] or not edits.is_harmless(before, after, at)
}

// A map numbers its cells by counting them, so another that reads alike can slide into a spot. If
// ranges or columns came or went, a cell with no plot number needs all of those up to its own to
// match too.
fn is_same_cell(before: Plan, after: Plan, spot: Spot) -> Bool {
  if not reads_alike(before, after, spot) { return false }
  if before.cells.get(spot)?.name != spot.label() { return true }
  has_other_ranges = before.ranges != after.ranges
  has_other_columns = before.columns != after.columns
  before.cells.all((other, _) => {
    is_counted = (has_other_ranges and other.range <= spot.range)
      or (has_other_columns and other.column <= spot.column)
    not is_counted or not after.cells.has(other) or reads_alike(before, after, other)
  })
}

fn reads_alike(before: Plan, after: Plan, spot: Spot) -> Bool {
  was = before.cells.get(spot) else return false
  now = after.cells.get(spot) else return false
  was.name == now.name and was.kind == now.kind and was.variety == now.variety
}

fn is_same_weighing(before: [Weighing], after: [Weighing], at: Size) -> Bool {
  edits.has_stayed(before, after, at) and before[at] == after[at]
}
