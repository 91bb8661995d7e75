import ./fixtures { at, strip }

const made: List<Repair> = [:pin(at(1), 0), :skip(at(2)), :pin(at(4), 2), :drop(4)]

fn stale_after(map: Str, lines: Str) -> List<Repair> {
  revised = strip(map, lines)
  stale_repairs(strip("A B C - -", "9|8|0|0|7", made: made), revised.plan, revised.weighings)
}

test "repairs outlast a corrected weight, and more lines at the end" {
  expect stale_after("A B C - -", "9|8.5|0|0|7") == []
  expect stale_after("A B C - - D", "9|8|0|0|7|6") == []
}

test "repairs don't outlast a line that's deleted before them, even on an equal reading" {
  expect stale_after("A B C - -", "9|0|0|7") == [:pin(at(4), 2), :drop(4)]
}

test "repairs don't pass to another plot" {
  expect stale_after("A C B", "9|8|0|0|7") == [:skip(at(2)), :pin(at(4), 2)]
}
