test "the sample has three stretches to repair" {
  harvest = trial().harvest()
  expect harvest.stops.count(stop => stop.cell.kind == :plot) == 192
  expect harvest.legs.map(leg => leg.surplus()) == [0, 1, 0, 1, 0, -1]
}
