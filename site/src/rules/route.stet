// The order in which the combine visits the field.
import json { Json }
import ./plan { Plan, Spot }

pub table Corner | label: Str     | is_top: Bool | is_right: Bool {
  top_left       | "Top left"     | true         | false
  top_right      | "Top right"    | true         | true
  bottom_left    | "Bottom left"  | false        | false
  bottom_right   | "Bottom right" | false        | true
}

pub table Heading | label: Str {
  along_columns   | "Along the columns"
  along_ranges    | "Along the ranges"
}

// A combine that circles takes the nearest pass, comes back down the farthest, and works inward.
pub table Pattern | label: Str {
  serpentine      | "Back and forth"
  one_way         | "Same way each pass"
  circling        | "Circling inward"
}

pub data Driving {
  corner: Corner = :bottom_left,
  heading: Heading = :along_columns,
  pattern: Pattern = :serpentine,
}

pub Driving is Json

pub type Route { pub readonly spots: List<Spot> }
  claim every a in 0..@spots.size {
    every b in 0..a { @spots[a] != @spots[b] }
  }

pub fn Route.new(plan: Plan, driving: Driving) -> Route {
  // However it's driven, every cell is visited once.
  claim is_permutation(result.spots, plan.cells.keys())

  Route { spots: plan.cells.keys().sorted_by(spot => turn_of(plan, driving, spot)) }
}

// On which of its passes the combine reaches a spot, and then how far along that pass.
fn turn_of(plan: Plan, driving: Driving, spot: Spot) -> (Int, Int) {
  (from_left, from_bottom) = plan.offsets(spot)
  pass = pass_of(plan, driving, spot)
  direction = driving.direction_on(pass)
  (pass, direction.across * from_left + direction.upward * from_bottom)
}

// Passes count from 0.
pub fn pass_of(plan: Plan, driving: Driving, spot: Spot) -> Int {
  (from_left, from_bottom) = plan.offsets(spot)
  (offset, lane_count, starts_at_far_side) = match driving.heading {
    :along_columns => (from_left, plan.columns.size, driving.corner.is_right)
    :along_ranges => (from_bottom, plan.ranges.size, driving.corner.is_top)
  }

  lane = if starts_at_far_side { lane_count - 1 - offset } else { offset }
  if driving.pattern == :circling { min(2 * lane, 2 * (lane_count - lane) - 1) } else { lane }
}

pub table Direction | across: Int | upward: Int {
  up                | 0           | 1
  down              | 0           | -1
  left              | -1          | 0
  right             | 1           | 0
}

pub fn Driving.direction_on(self, pass: Int) -> Direction {
  is_coming_back = @pattern != :one_way and pass % 2 == 1
  match @heading {
    :along_columns => if @corner.is_top == is_coming_back { :up } else { :down }
    :along_ranges => if @corner.is_right == is_coming_back { :right } else { :left }
  }
}
