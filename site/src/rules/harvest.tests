import ./drawn { Sown }
import ./grain { Units }
import ./fixtures { at, strip }

test "each plot has a yield, or a reason for having none" {
  harvest = strip("A A A A A A border", "8 30 / 9 20 / NA / 0.2 / 9 NA / 7 20", made: [
    :skip(at(2)), :leave_out(at(3)),
  ])
  expect harvest.stops.map(stop => stop.outcome) == [
    :used(7), :missing(:skipped), :missing(:left_out), :missing(:no_weight), :missing(:empty),
    :missing(:no_moisture), :missing(:not_a_plot),
  ]
}

test "a plot that's held back shows a weight, but has no yield" {
  stop = strip("A B", "8 20").stops[0]
  expect stop.grain?.weight == 8 and stop.outcome == :missing(:held)
}

test "grain in an alley looks wrong, and so does corn that weighs nothing" {
  harvest = strip("A - A - border", "8 20 / 0 / 0 / 8 20 / 0")
  expect harvest.stops.map(stop => harvest.looks_wrong(stop)) == [false, false, true, true, true]
}

test "a slip in a plot's size can't overflow its yield" {
  harvest = strip("range,column,variety,length,width\n1,1,A,0.01,0.01", "100000 1")
  expect harvest.stops[0].outcome == :missing(:impossible)
}

test "each plot of a drawn trial yields what its own weighings and size give" (
  first: Sown,
  others: List<Sown>,
  units: Units,
) {
  plots = [first] + others
  harvest = drawn.trial(plots, units).harvest()
  expect harvest.stops.size == plots.size + 2
  for index, plot in plots {
    outcome = harvest.stops[index + 1].outcome
    match plot.by_hand(units) {
      some(amount) => expect outcome is :used(found) and (F64(found) - amount).abs() < 0.000001
      none => expect outcome is :missing(gap) and gap.label == plot.event.status
    }
  }
}
