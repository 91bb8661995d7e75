// The combine's route, as it's drawn round the edge of the field.
import ./picture
import ./plan { Plan, Spot }
import ./route { Direction, Driving, Route }

// How far outside the field the combine turns.
const headland = 13

// A pass comes into the field at `start`, and leaves it at `end`.
pub data Pass { key number: Int, direction: Direction, start: (Int, Int), end: (Int, Int) }

pub fn passes(plan: Plan, driving: Driving) -> List<Pass> {
  var found = List<Pass>()
  for spot in Route(plan, driving).spots {
    number = route.pass_of(plan, driving, spot) + 1
    if found.last()?.number == number { continue }
    direction = driving.direction_on(number - 1)
    (start, end) = ends_of(plan, spot, direction)
    found.push(Pass { number, direction, start, end })
  }

  found
}

fn ends_of(plan: Plan, spot: Spot, direction: Direction) -> ((Int, Int), (Int, Int)) {
  (x, y) = picture.center(plan, spot)
  left = (-headland, y)
  right = (plan.columns.size * picture.tile_width + headland, y)
  top = (x, -headland)
  bottom = (x, plan.ranges.size * picture.tile_height + headland)
  match direction {
    :up => (bottom, top)
    :down => (top, bottom)
    :left => (right, left)
    :right => (left, right)
  }
}
