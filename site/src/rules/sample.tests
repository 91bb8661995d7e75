test "the sample has three stretches to repair" {
  harvest = trial().harvest()
  expect harvest.stops.count(stop => stop.cell.kind == :plot) == 192
  expect harvest.holds.map(hold => hold.loads.size - hold.spots.size) == [1, 1, -1]
}
