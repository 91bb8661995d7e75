const here = Spot { range: 1, column: 1 }
const there = Spot { range: 2, column: 1 }

test "nothing can take a pin's plot or its weighing" {
  var repairs = Repairs()
  repairs.add(:pin(here, 4))
  repair = each(Repair.pin(here, 5), :pin(there, 4), :skip(here), :join(4), :drop(4))
  expect repairs.add(repair) fails Clash { earlier: :pin(_, 4) }
  expect repairs.pin_at(here) == 4

  repairs.remove(:pin(here, 4))
  repairs.add(repair)
  expect repairs.all == [repair]
}

test "a pinned plot can still be joined by the next weighing, or left out" {
  var repairs = Repairs()
  for repair in [Repair.pin(here, 4), :join(5), :leave_out(here)] { repairs.add(repair) }
  expect repairs.all.size == 3
}

test "neither half of a join can be dropped, which would hand the other to a neighbor" {
  expect clash(:join(5), :drop(4)) and clash(:drop(5), :join(5))
  expect not clash(:join(5), :drop(6))
}

test "saved repairs that clash aren't read" {
  expect json.try_decode<Repairs>(`{"all":[{"join":5},{"drop":6}]}`) is not none
  expect json.try_decode<Repairs>(`{"all":[{"join":5},{"drop":5}]}`) is none
}
