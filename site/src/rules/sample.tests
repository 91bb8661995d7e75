test "the sample has three stretches to repair" {
  harvest = trial().harvest()
  expect harvest.stops.count(stop => stop.cell.kind == :plot) == 192
  expect harvest.stretches.map(stretch => stretch.surplus()) == [0, 1, 0, 1, 0, -1]
}

test "a plot's block is the first digit of its number" {
  plots = trial().harvest().plan.cells.values().filter(cell => cell.kind == :plot)
  expect plots.all(plot => plot.block == plot.name.first_bytes(1))
}
