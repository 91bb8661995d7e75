// Lays a row of loads along a row of stops. A stop is a place where the combine weighed, and a load
// is the grain that it weighed there. Both are only positions here, and `pins` has an item for each
// stop, which is the load that it's pinned to, if any.

// A stop that's held back may still show the load that it would get by counting on from the last
// pin, since that's how a person sees where the count went wrong.
pub type Place = settled(Size) | held(preview: Size?)

pub fn Place.shown(self) -> Size? {
  match self {
    :settled(load) => load
    :held(preview) => preview
  }
}

// The stops `from..to` between two pins, and the loads `first_load..end_load` between the same two.
// The start and the end of the harvest count as pins. It's crossed if the pins come in one order
// along the route and in another in the log, so that its loads could belong to some other stretch.
pub data StretchBounds { from: Size, to: Size, first_load: Size, end_load: Size, is_crossed: Bool }

pub fn StretchBounds.stop_count(self) -> Int { @to - @from }

pub fn StretchBounds.load_count(self) -> Int { @end_load - @first_load }

pub fn StretchBounds.is_held(self) -> Bool { @is_crossed or @stop_count() != @load_count() }

fn StretchBounds.place(self, load: Size) -> Place {
  if @is_crossed or load >= @end_load { return :held(none) }
  if @is_held() { :held(load) } else { :settled(load) }
}

fn StretchBounds.places(self) -> List<Place> {
  List.filled_by(@stop_count(), offset => @place(@first_load + offset))
}

fn stretch_between(pins: [Size?], load_count: Size, from: Size, to: Size) -> StretchBounds {
  first_load = if from > 0 and pins[from - 1] is some(load) { load + 1 } else { 0 }
  end_load = if to < pins.size and pins[to] is some(load) { load } else { load_count }
  is_crossed = first_load > end_load
    or pins[..from].any(pin => pin is some(load) and load >= first_load)
    or pins[to..].any(pin => pin is some(load) and load < end_load)

  StretchBounds { from, to, first_load, end_load, is_crossed }
}

pub data Alignment { places: List<Place>, stretches: List<StretchBounds> }

pub fn align(pins: [Size?], load_count: Size) -> Alignment {
  proved require every pin in pins {
    if pin is some(load) { load < load_count }
  }

  proved require every a in 0..pins.size {
    every b in 0..a { pins[a] is none or pins[a] != pins[b] }
  }

  claim result.places.size == pins.size

  claim every place in result.places {
    if place.shown() is some(load) { load < load_count }
  }

  // A pinned stop has its own load.
  claim every stop in 0..pins.size {
    if pins[stop] is some(load) { result.places[stop] == :settled(load) }
  }

  // No load is at two stops, even as a preview.
  claim shows_no_load_twice(result.places)

  // A stretch is settled, in order, just when its counts agree and its pins aren't crossed.
  claim every to in 0..=pins.size {
    every from in 0..to {
      if is_stretch(pins, from, to) { follows_counts(result.places, pins, load_count, from, to) }
    }
  }

  // The stretches that it lists are just those, even the empty ones, and each says if it's held.
  claim every stretch in result.stretches { is_true_of(stretch, pins, load_count) }
  claim every to in 0..=pins.size {
    if to == pins.size or pins[to] is not none {
      any stretch in result.stretches { stretch.to == to }
    }
  }

  var places = List<Place>(), stretches = List<StretchBounds>(), from = 0
  for to in 0..=pins.size {
    invariant from <= to and places.size == min(from, pins.size)
    invariant from == 0 or from > pins.size or pins[from - 1] is not none
    invariant if to > pins.size {
      from == to
    } else {
      every stop in from..to { pins[stop] is none }
    }

    invariant every stop in 0..places.size {
      if pins[stop] is none and places[stop].shown() is some(load) {
        load < load_count and fits_between_pins(pins, stop, load)
      }
    }

    // Each stretch that has been passed is already as its counts say.
    invariant every end in 0..from {
      every start in 0..end {
        if is_stretch(pins, start, end) { follows_counts(places, pins, load_count, start, end) }
      }
    }

    if to < pins.size and pins[to] is none { continue }
    stretch = stretch_between(pins, load_count, from, to)
    places.append(stretch.places())
    if to < pins.size and pins[to] is some(load) { places.push(:settled(load)) }
    stretches.push(stretch)
    from = to + 1
  }

  Alignment { places, stretches }
}

pub spec fn shows_no_load_twice(places: [Place]) -> Bool {
  every a in 0..places.size {
    every b in 0..a {
      places[a].shown() is none or places[a].shown() != places[b].shown()
    }
  }
}

spec fn fits_between_pins(pins: [Size?], stop: Int, load: Int) -> Bool {
  every other in 0..pins.size {
    if pins[other] is some(pinned) {
      if other < stop { pinned < load } else { load < pinned }
    }
  }
}

// The stops `from..to` have no pins, and have a pin or an end of the route on each side.
pub spec fn is_stretch(pins: [Size?], from: Int, to: Int) -> Bool {
  0 <= from <= to <= pins.size
    and (from == 0 or pins[from - 1] is not none)
    and (to == pins.size or pins[to] is not none)
    and every stop in from..to { pins[stop] is none }
}

pub spec fn is_true_of(stretch: StretchBounds, pins: [Size?], load_count: Int) -> Bool {
  is_stretch(pins, stretch.from, stretch.to)
    and stretch.is_held() != agrees(pins, load_count, stretch.from, stretch.to)
}

spec fn load_before(pins: [Size?], from: Int) -> Int {
  if from > 0 and pins[from - 1] is some(load) { load } else { -1 }
}

// The counts of the stretch `from..to` agree, and no pin crosses it.
pub spec fn agrees(pins: [Size?], load_count: Int, from: Int, to: Int) -> Bool {
  before = load_before(pins, from)
  after: Int = if to < pins.size and pins[to] is some(load) { load } else { load_count }
  counts_agree = after - before - 1 == to - from
  is_in_order = every stop in 0..pins.size {
    if pins[stop] is some(load) {
      if stop < from { load <= before } else { load >= after }
    }
  }

  counts_agree and is_in_order
}

pub spec fn follows_counts(
  places: [Place],
  pins: [Size?],
  load_count: Int,
  from: Int,
  to: Int,
) -> Bool {
  every stop in from..to {
    if agrees(pins, load_count, from, to) {
      places[stop] is :settled(load) and load == load_before(pins, from) + 1 + (stop - from)
    } else {
      places[stop] is :held(_)
    }
  }
}
