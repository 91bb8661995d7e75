// Carries what the aligner proves of bare positions over to plots and weighings.
part of layout

// Each pin is given as the position of the load that its weighing starts.
spec fn are_pins_of(pins: [Size?], stops: [Spot], weighing_count: Size, repairs: Repairs) -> Bool {
  pins.size == stops.size and every stop in 0..stops.size {
    match pin_on(stops, stop, weighing_count, repairs) {
      none => pins[stop] is none
      some(weighing) => starts_load(weighing, repairs)
        and pins[stop] is some(load)
        and load == loads_before(weighing, repairs)
    }
  }
}

// Loads come in the order of their weighings.
proof fn loads_keep_order(earlier: Size, later: Size, repairs: Repairs) {
  require earlier < later and starts_load(earlier, repairs)

  claim loads_before(earlier, repairs) < loads_before(later, repairs)

  if earlier < later - 1 { loads_keep_order(earlier, later - 1, repairs) }
}

proof fn laid_by_counts(
  stops: [Spot],
  pins: [Size?],
  places: [Place],
  loads: [Load],
  weighing_count: Size,
  repairs: Repairs,
) {
  require are_pins_of(pins, stops, weighing_count, repairs) and places.size == stops.size
  require loads.size == loads_before(weighing_count, repairs)
  require every index in 0..loads.size { loads_before(loads[index].first, repairs) == index }
  require every place in places {
    if place.shown() is some(load) { load < loads.size }
  }

  require every to in 0..=pins.size {
    every from in 0..to {
      if alignment.is_stretch(pins, from, to) {
        alignment.follows_counts(places, pins, loads.size, from, to)
      }
    }
  }

  claim every to in 0..=stops.size {
    every from in 0..to {
      if is_between_pins(stops, from, to, weighing_count, repairs) {
        every stop in from..to {
          is_fate_of(fate_of(places[stop], loads), stop, stops, from, to, weighing_count, repairs)
        }
      }
    }
  }

  proof agree_alike(stops, pins, weighing_count, repairs)
}

// A stretch agrees by the positions of its loads just if it does by their weighings.
proof fn agree_alike(stops: [Spot], pins: [Size?], weighing_count: Size, repairs: Repairs) {
  require are_pins_of(pins, stops, weighing_count, repairs)

  claim every to in 0..=stops.size {
    every from in 0..=to {
      if is_between_pins(stops, from, to, weighing_count, repairs) {
        alignment.agrees(pins, loads_before(weighing_count, repairs), from, to)
          == agrees(stops, from, to, weighing_count, repairs)
      }
    }
  }

  // So two pins are in the same order by either measure.
  prove every earlier in 0..weighing_count {
    every later in earlier + 1..=weighing_count {
      if starts_load(earlier, repairs) {
        loads_before(earlier, repairs) < loads_before(later, repairs)
      }
    }
  } by {
    loads_keep_order(earlier, later, repairs)
  }
}

proof fn stretches_by_counts(
  stretches: [Stretch],
  all_bounds: [StretchBounds],
  stops: [Spot],
  pins: [Size?],
  weighing_count: Size,
  repairs: Repairs,
) {
  require are_pins_of(pins, stops, weighing_count, repairs) and stretches.size == all_bounds.size
  require every index, bounds in all_bounds {
    alignment.is_true_of(bounds, pins, loads_before(weighing_count, repairs))
      and stretches[index].spots == stops[bounds.from..bounds.to]
      and stretches[index].pin_before == stops.get(bounds.from - 1)
      and stretches[index].pin_after == stops.get(bounds.to)
      and stretches[index].is_held == bounds.is_held()
  }

  require every to in 0..=pins.size {
    if to == pins.size or pins[to] is not none {
      any bounds in all_bounds { bounds.to == to }
    }
  }

  claim are_stretches_of(stretches, stops, weighing_count, repairs)

  proof agree_alike(stops, pins, weighing_count, repairs)
  prove every index, bounds in all_bounds {
    is_stretch_of(stretches[index], stops, bounds.from, bounds.to, weighing_count, repairs)
  }
}
