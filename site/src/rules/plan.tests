type Few = Int where 0 <= it <= 5

test "in a field of any shape, the arrows lead from any cell to every other" (
  first: (Few, Few),
  others: List<(Few, Few)>,
) {
  spots = ([first] + others).map(((range, column)) => Spot { range, column })
  plan = Plan(Map.of(spots, spot => (spot, Cell { kind: :plot, name: "" })))
  var reached: List<Spot> = [spots[0]], done = 0
  while done < reached.size {
    from = copy reached[done]
    for (across, upward) in [(1, 0), (-1, 0), (0, 1), (0, -1)] {
      to = plan.neighbor(from, across, upward) else continue
      expect (to.column - from.column) * across + (to.range - from.range) * upward > 0
      if not reached.has(to) { reached.push(to) }
    }

    done += 1
  }

  expect reached.size == plan.cells.size and reached.all(spot => plan.cells.has(spot))
}
