// The order in which the combine visits the field.
import json { Json }
import ./plan { Plan, Spot }

pub table Corner | label: Str     | is_top: Bool | is_right: Bool {
  top_left       | "Top left"     | true         | false
  top_right      | "Top right"    | true         | true
  bottom_left    | "Bottom left"  | false        | false
  bottom_right   | "Bottom right" | false        | true
}

pub table Heading | label: Str {
  along_columns   | "Along the columns"
  along_ranges    | "Along the ranges"
}

// A combine that circles takes the nearest pass, comes back down the farthest, and works inward.
pub table Pattern | label: Str {
  serpentine      | "Back and forth"
  one_way         | "Same way each pass"
  circling        | "Circling inward"
}

pub data Driving {
  corner: Corner = :bottom_left,
  heading: Heading = :along_columns,
  pattern: Pattern = :serpentine,
}

pub Driving is Json

pub type Route { pub readonly spots: List<Spot> }
  claim every a in 0..@spots.size {
    every b in 0..a { @spots[a] != @spots[b] }
  }

pub fn Route.new(plan: Plan, driving: Driving) -> Route {
  // However it's driven, every cell is visited once.
  claim is_permutation(result.spots, plan.cells.keys())

  Route { spots: plan.cells.keys().sorted_by(spot => turn_of(plan, driving, spot)) }
}

// On which of its passes the combine reaches a spot, and then how far along that pass.
fn turn_of(plan: Plan, driving: Driving, spot: Spot) -> (Int, Int) {
  (from_left, from_bottom) = plan.offsets(spot)
  across = if driving.corner.is_right { plan.columns.size - 1 - from_left } else { from_left }
  up = if driving.corner.is_top { plan.ranges.size - 1 - from_bottom } else { from_bottom }
  (lane, lane_count, along) = match driving.heading {
    :along_columns => (across, plan.columns.size, up)
    :along_ranges => (up, plan.ranges.size, across)
  }

  pass = if driving.pattern == :circling {
    min(2 * lane, 2 * (lane_count - lane) - 1)
  } else {
    lane
  }

  is_coming_back = driving.pattern != :one_way and pass % 2 == 1
  (pass, if is_coming_back { -along } else { along })
}
