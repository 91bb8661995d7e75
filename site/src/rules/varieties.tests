import ./fixtures { at, strip }
import ./trial { Trial }

test "a missing plot is left out of its variety's average, and isn't a zero" {
  harvest = strip("A B A A B A - border", "10 20 / 11 20 / 14 20 / 0 / 99 40 / 0 / 50 20", made: [
    :skip(at(3)), :leave_out(at(6)),
  ])
  varieties = ranked(harvest.stops)
  expect varieties.map(it => (it.name, it.mean, it.yields.size, it.plots.size))
    == [("A", 12, 2, 4), ("B", 11, 1, 2)]
  expect varieties.map(it => it.standard_error()) == [2.0, none]
  expect varieties[0].moisture() == 20.0
  expect trial_mean(harvest.stops) == 11.666666
}

test "a variety that's wholly held back has no mean, and comes last" {
  varieties = ranked(strip("A A B", "30 20 / 8 20", made: [:pin(at(3), 1)]).stops)
  expect varieties.map(it => (it.name, it.mean, it.held_count())) == [("B", 8, 0), ("A", none, 2)]
  expect varieties[1].rank_among(varieties) is none and varieties[1].moisture() is none
}

test "a tie shares its rank" {
  varieties = ranked(strip("C B A", "8 20 / 9 20 / 9 20").stops)
  expect varieties.map(it => (it.name, it.rank_among(varieties))) == [("A", 1), ("B", 1), ("C", 3)]
}

test "a tie shares its rank, though its plots' yields were rounded differently" {
  harvest = Trial { plan_text: "A A B B", log_text: "20 15\n30 15\n25 15\n25 15" }.harvest()
  varieties = ranked(harvest.stops)
  expect varieties.map(it => it.rank_among(varieties)) == [1, 1]
}
