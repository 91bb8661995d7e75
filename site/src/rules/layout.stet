// Puts the log onto the field: takes the skips out of the route and the doubles out of the log, and
// aligns what's left.
import ./alignment { Place, StretchBounds }
import ./plan { Spot }
import ./repairs { Repairs }
import ./route { Route }

part proofs/layout

// One stop's grain, which is the weighings `first..end`. There are several where they were joined.
pub data Load { first: Size, end: Size }

pub fn Load.has(self, weighing: Int) -> Bool { @first <= weighing < @end }

pub type Fate = weighed(Load) | held(preview: Load?) | skipped

pub fn Fate.shown(self) -> Load? {
  match self {
    :weighed(load) => load
    :held(preview) => preview
    :skipped => none
  }
}

// A stretch of the route, with the pins on either side of it. It has no pin where it reaches an end
// of the route.
pub data Stretch {
  pin_before: Spot?,
  pin_after: Spot?,
  spots: List<Spot>,
  loads: List<Load>,
  is_crossed: Bool,
  is_held: Bool,
}

pub fn Stretch.surplus(self) -> Int { @loads.size - @spots.size }

pub type Layout { fates: Map<Spot, Fate>, pub readonly stretches: List<Stretch> }

pub fn Layout.fate(self, spot: Spot) -> Fate { @fates.get(spot) else :skipped }

pub fn Layout.new(route: Route, weighing_count: Size, repairs: Repairs) -> Layout {
  // No weighing is on two plots, even as a preview.
  claim every a: Spot {
    every b: Spot { a == b or share_no_weighing(result.fate(a), result.fate(b)) }
  }

  // A pinned plot has its weighing, whatever the route and the other repairs are.
  claim every spot in route.spots {
    every weighing in 0..weighing_count {
      if repairs.has(:pin(spot, weighing)) {
        result.fate(spot) is :weighed(load) and load.first == weighing and load.has(weighing)
      }
    }
  }

  // The start and the end of the harvest count as pins. A stretch is laid in order if its counts
  // agree and no pin crosses it, and otherwise all of it is held back.
  spec visited = route.spots.filter(spot => not repairs.has(:skip(spot)))
  claim every to in 0..=visited.size {
    every from in 0..to {
      if is_between_pins(visited, from, to, weighing_count, repairs) {
        every stop in from..to {
          is_fate_of(result.fate(visited[stop]), stop, visited, from, to, weighing_count, repairs)
        }
      }
    }
  }

  // It lists just those stretches, even the ones with no stops.
  claim are_stretches_of(result.stretches, visited, weighing_count, repairs)

  // A plot is skipped just if she said so, and a weighing that she dropped is on no plot.
  claim every spot in route.spots { (result.fate(spot) == :skipped) == repairs.has(:skip(spot)) }
  claim every spot: Spot {
    if result.fate(spot).shown() is some(load) { is_load(load, weighing_count, repairs) }
  }

  stops = route.spots.filter(spot => not repairs.has(:skip(spot)))
  loads = loads_of(weighing_count, repairs)
  pins = stops.map(spot => pinned_load(spot, loads, repairs))
  aligned = alignment.align(pins, loads.size)
  prove are_pins_of(pins, stops, weighing_count, repairs)
  proof laid_by_counts(stops, pins, aligned.places, loads, weighing_count, repairs)

  stretches = aligned.stretches.map(bounds => stretch_of(bounds, stops, loads))
  proof stretches_by_counts(stretches, aligned.stretches, stops, pins, weighing_count, repairs)

  Layout { fates: fates_of(stops, aligned.places, loads), stretches }
}

spec fn share_no_weighing(a: Fate, b: Fate) -> Bool {
  if a.shown() is some(one) and b.shown() is some(other) {
    one.end <= other.first or other.end <= one.first
  }
}

// A pin counts only if the log has its weighing.
spec fn pin_on(stops: [Spot], stop: Int, weighing_count: Size, repairs: Repairs) -> Size? {
  weighing = try repairs.pin_at(try stops.get(stop))
  if weighing < weighing_count { weighing } else { none }
}

// The stops `from..to` have no pins, and have a pin or an end of the route on each side.
spec fn is_between_pins(
  stops: [Spot],
  from: Int,
  to: Int,
  weighing_count: Size,
  repairs: Repairs,
) -> Bool {
  (from == 0 or pin_on(stops, from - 1, weighing_count, repairs) is not none)
    and (to == stops.size or pin_on(stops, to, weighing_count, repairs) is not none)
    and every stop in from..to { pin_on(stops, stop, weighing_count, repairs) is none }
}

// How many loads come before the stretch that starts at `from`.
spec fn loads_used(stops: [Spot], from: Int, weighing_count: Size, repairs: Repairs) -> Int {
  before = pin_on(stops, from - 1, weighing_count, repairs)
  if before is some(weighing) { loads_before(weighing, repairs) + 1 } else { 0 }
}

// The counts of the stretch `from..to` agree, and no pin crosses it.
spec fn agrees(stops: [Spot], from: Int, to: Int, weighing_count: Size, repairs: Repairs) -> Bool {
  before = pin_on(stops, from - 1, weighing_count, repairs)
  after = pin_on(stops, to, weighing_count, repairs) else weighing_count
  counts_agree =
    loads_before(after, repairs) - loads_used(stops, from, weighing_count, repairs) == to - from
  is_in_order = every other in 0..stops.size {
    if pin_on(stops, other, weighing_count, repairs) is some(pinned) {
      if other < from { before is some(weighing) and pinned <= weighing } else { pinned >= after }
    }
  }

  counts_agree and is_in_order
}

// What becomes of a stop in the stretch `from..to`.
spec fn is_fate_of(
  fate: Fate,
  stop: Int,
  stops: [Spot],
  from: Int,
  to: Int,
  weighing_count: Size,
  repairs: Repairs,
) -> Bool {
  if agrees(stops, from, to, weighing_count, repairs) {
    fate is :weighed(load)
      and loads_before(load.first, repairs)
        == loads_used(stops, from, weighing_count, repairs) + (stop - from)
  } else {
    fate is :held(_)
  }
}

// It has the stops `from..to`, and is held back just if their counts disagree.
spec fn is_stretch_of(
  stretch: Stretch,
  stops: [Spot],
  from: Int,
  to: Int,
  weighing_count: Size,
  repairs: Repairs,
) -> Bool {
  is_between_pins(stops, from, to, weighing_count, repairs)
    and stretch.spots == stops[from..to]
    and stretch.pin_before == stops.get(from - 1)
    and stretch.pin_after == stops.get(to)
    and stretch.is_held != agrees(stops, from, to, weighing_count, repairs)
}

spec fn are_stretches_of(
  stretches: [Stretch],
  stops: [Spot],
  weighing_count: Size,
  repairs: Repairs,
) -> Bool {
  has_no_others = every stretch in stretches {
    any to in 0..=stops.size {
      any from in 0..=to {
        is_stretch_of(stretch, stops, from, to, weighing_count, repairs)
      }
    }
  }

  has_no_others and every to in 0..=stops.size {
    every from in 0..=to {
      if is_between_pins(stops, from, to, weighing_count, repairs) {
        any stretch in stretches {
          is_stretch_of(stretch, stops, from, to, weighing_count, repairs)
        }
      }
    }
  }
}

spec fn loads_before(weighing: Size, repairs: Repairs) -> Int {
  if weighing == 0 { return 0 }
  is_extra = repairs.has(:join(weighing - 1)) or repairs.has(:drop(weighing - 1))
  loads_before(weighing - 1, repairs) + (if is_extra { 0 } else { 1 })
}

// A load is a weighing in the log, together with all that are joined to it. None was dropped.
spec fn is_load(load: Load, weighing_count: Int, repairs: Repairs) -> Bool {
  load.first < load.end <= weighing_count
    and (load.end == weighing_count or not repairs.has(:join(load.end)))
    and every weighing in load.first..load.end {
      not repairs.has(:drop(weighing)) and repairs.has(:join(weighing)) == (weighing > load.first)
    }
}

fn loads_of(weighing_count: Size, repairs: Repairs) -> List<Load> {
  claim every load in result { is_load(load, weighing_count, repairs) }
  claim result.size == loads_before(weighing_count, repairs)
  claim every index in 0..result.size { loads_before(result[index].first, repairs) == index }
  claim every a in 0..result.size {
    every b in 0..a { result[b].end <= result[a].first }
  }

  claim every first in 0..weighing_count {
    if starts_load(first, repairs) {
      any load in result { load.first == first }
    }
  }

  var loads = List<Load>()
  for first in 0..weighing_count {
    invariant every load in loads {
      load.first < first and is_load(load, weighing_count, repairs)
    }

    if starts_load(first, repairs) { loads.push(load_from(first, weighing_count, repairs)) }
  }

  loads
}

fn starts_load(weighing: Size, repairs: Repairs) -> Bool {
  not repairs.has(:join(weighing)) and not repairs.has(:drop(weighing))
}

fn load_from(first: Size, weighing_count: Size, repairs: Repairs) -> Load {
  proved require first < weighing_count and starts_load(first, repairs)
  claim result.first == first and is_load(result, weighing_count, repairs)

  var end = first + 1
  while end < weighing_count and repairs.has(:join(end)) { end += 1 }
  Load { first, end }
}

fn pinned_load(spot: Spot, loads: [Load], repairs: Repairs) -> Size? {
  weighing = try repairs.pin_at(spot)
  loads.find_where(load => load.first == weighing)
}

fn fates_of(stops: [Spot], places: [Place], loads: [Load]) -> Map<Spot, Fate> {
  proved require places.size == stops.size
  proved require every a in 0..stops.size {
    every b in 0..a { stops[a] != stops[b] }
  }

  proved require every place in places {
    if place.shown() is some(load) { load < loads.size }
  }

  claim every spot: Spot { result.has(spot) == stops.has(spot) }
  claim every stop in 0..stops.size { result.get(stops[stop]) == fate_of(places[stop], loads) }

  var fates = Map<Spot, Fate>()
  for stop, spot in stops { fates[spot] = fate_of(places[stop], loads) }
  fates
}

fn fate_of(place: Place, loads: [Load]) -> Fate {
  match place {
    :settled(load) => :weighed(loads[load])
    :held(some(load)) => :held(loads[load])
    :held(none) => :held(none)
  }
}

fn stretch_of(bounds: StretchBounds, stops: [Spot], loads: [Load]) -> Stretch {
  Stretch {
    pin_before: stops.get(bounds.from - 1),
    pin_after: stops.get(bounds.to),
    spots: stops[bounds.from..bounds.to],
    loads: if bounds.is_crossed { [] } else { loads[bounds.first_load..bounds.end_load] },
    is_crossed: bounds.is_crossed,
    is_held: bounds.is_held(),
  }
}
