import ./fixtures { even_settings, repairs_of }
import ./plan { Cell }
import ./repairs { Repair }

// Drives the passes one after another, apart from the page's own route.
fn driven_by_hand(passes: [List<Spot>], driving: Driving) -> List<Spot> {
  (from_far_pass, from_far_end) = if driving.heading == :along_columns {
    (driving.corner.is_right, driving.corner.is_top)
  } else {
    (driving.corner.is_top, driving.corner.is_right)
  }

  var waiting = if from_far_pass { passes.reversed() } else { copy passes }
  var spots = List<Spot>(), is_coming_back = false
  while not waiting.is_empty() {
    is_farthest = driving.pattern == :circling and is_coming_back
    pass = waiting.remove(if is_farthest { waiting.size - 1 } else { 0 })
    spots.append(if from_far_end != is_coming_back { pass.reversed() } else { pass })
    is_coming_back = driving.pattern != :one_way and not is_coming_back
  }

  spots
}

type Mark = gap | weighed | skipped

// One that the driver missed has every stop skipped, whatever its marks are.
data Lane { marks: (Mark, Mark, Mark), is_missed: Bool }

test "in a field of any shape, a pass is named just if it's all skipped and others would move" (
  lanes: List<Lane>,
  driving: Driving,
) {
  is_by_column = driving.heading == :along_columns
  var cells = Map<Spot, Cell>(), skips = List<Repair>(), passes = List<List<Spot>>()
  for index, lane in lanes {
    var pass = List<Spot>()
    for step, mark in [lane.marks.0, lane.marks.1, lane.marks.2] {
      if mark == :gap { continue }
      (range, column) = if is_by_column { (step, index + 5) } else { (index + 5, step) }
      spot = Spot { range, column }
      cells[spot] = Cell { kind: if step == 1 { :alley } else { :plot }, name: spot.label() }
      pass.push(spot)
      if lane.is_missed or mark == :skipped { skips.push(:skip(spot)) }
    }

    if not pass.is_empty() { passes.push(pass) }
  }

  wanted = passes.filter(
    pass => pass.all(spot => skips.has(:skip(spot)))
      and driven_by_hand(passes.filter(other => other != pass), driving)
        != driven_by_hand(passes, driving).filter(spot => not pass.has(spot))
  )

  harvest = Harvest(Plan(cells), [], driving, repairs_of(skips), even_settings)
  expect find(harvest, driving) == wanted.map(pass => if is_by_column {
    "column {pass[0].column}"
  } else {
    "range {pass[0].range}"
  })
}
