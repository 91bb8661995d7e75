// The route assumes that the combine drove every pass, even one where it recorded nothing. If the
// driver left that pass out, the others may have been driven in another order.
import ./harvest { Harvest }
import ./plan { Plan, Spot }
import ./route { Driving, Heading, Route }

// The columns or ranges that are wholly skipped, and that the order of the other stops depends on.
pub fn find(harvest: Harvest, driving: Driving) -> List<Text> {
  is_by_column = driving.heading == :along_columns
  noun = if is_by_column { "column" } else { "range" }
  lanes = if is_by_column { harvest.plan.columns } else { harvest.plan.ranges }
  visited = harvest.stops.filter(stop => stop.fate != :skipped)
  driven = Set.of(visited.map(stop => lane_of(stop.spot, driving.heading)))
  lanes
    .filter(lane => not driven.has(lane) and decides_order(lane, harvest, driving))
    .map(lane => "{noun} {lane}")
}

fn lane_of(spot: Spot, heading: Heading) -> Int {
  if heading == :along_columns { spot.column } else { spot.range }
}

fn decides_order(lane: Int, harvest: Harvest, driving: Driving) -> Bool {
  others = Plan(harvest.plan.cells.filter((spot, _) => lane_of(spot, driving.heading) != lane))
  as_laid = harvest.stops.map(stop => stop.spot).filter(spot => others.cells.has(spot))
  Route(others, driving).spots != as_laid
}
