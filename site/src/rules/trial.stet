// Everything that the agronomist has entered. The rest is worked out from this.
import json { Json }
import ./grain { Settings }
import ./harvest { Harvest }
import ./log { Weighing }
import ./plan { Plan, Spot }
import ./plan_text
import ./repairs { Repair, Repairs }
import ./route { Driving }

pub data Trial {
  name: Text = "",
  plan_text: Text = "",
  log_text: Text = "",
  settings: Settings = Settings {},
  driving: Driving = Driving {},
  repairs: Repairs = Repairs(),
  // A table under a title that was saved without this was laid out as a map. It stays one until
  // it's edited, since its repairs name that map's spots.
  has_title: Bool = false,
}

pub Trial is Json

// Fails if the plan or the log can't be read.
pub fn Trial.harvest(self) -> Harvest {
  lines_above = if @has_title { plan_text.title_lines(@plan_text) } else { 0 }
  plan = plan_text.read_under(@plan_text, lines_above, @settings.units).plan
  Harvest(plan, log.read(@log_text).weighings, @driving, @repairs, @settings)
}

// Any JSON object would read as a blank trial, so it has to have a plan and a log that work.
pub fn Trial.from_file(text: Str) -> Trial? {
  found = try json.try_decode<Trial>(text)
  _ = found.harvest() catch _ { return none }
  found
}

// The repairs that would come to mean another plot or another weighing, if the plan and the log
// were replaced with these. A pin that kept its number after a line was deleted would have shifted.
pub fn stale_repairs(harvest: Harvest, plan: Plan, weighings: [Weighing]) -> List<Repair> {
  harvest.repairs.all.filter(repair => not match repair {
    :pin(spot, at) =>
      is_same_cell(harvest.plan, plan, spot) and is_same_weighing(harvest.weighings, weighings, at)
    :skip(spot) | :leave_out(spot) => is_same_cell(harvest.plan, plan, spot)
    :join(at) | :drop(at) => is_same_weighing(harvest.weighings, weighings, at)
  })
}

fn is_same_cell(before: Plan, after: Plan, spot: Spot) -> Bool {
  was = before.cells.get(spot) else return false
  now = after.cells.get(spot) else return false
  was.name == now.name and was.kind == now.kind and was.variety == now.variety
}

// Empty alleys all read alike, so if lines came or went, all that come before have to match too.
fn is_same_weighing(before: [Weighing], after: [Weighing], at: Size) -> Bool {
  if at >= before.size or at >= after.size { return false }
  if before.size == after.size {
    before[at] == after[at]
  } else {
    before[..at + 1] == after[..at + 1]
  }
}
