import ./fixtures { at, repairs_of }
import ./plan { Cell, Plan }
import ./repairs { Repair }
import ./route { Driving }

fn strip(length: Int, driving: Driving = Driving {}) -> Route {
  var cells = Map<Spot, Cell>()
  for column in 0..length { cells[at(column)] = Cell { kind: :plot, name: "{column}" } }
  Route(Plan(cells), driving)
}

fn holds(layout: Layout) -> List<Stretch> { layout.stretches.filter(stretch => stretch.is_held) }

fn weighed(first: Size, count: Size = 1) -> Fate { :weighed(Load { first, end: first + count }) }

test "a skip moves later weighings on, and a join or a drop moves them back" {
  layout = Layout(strip(4), 5, repairs_of([:skip(at(1)), :join(2), :drop(3)]))
  expect strip(4).spots.map(spot => layout.fate(spot))
    == [weighed(0), :skipped, weighed(1, count: 2), weighed(4)]
  expect holds(layout) == []
}

test "a pinned plot keeps its weighing when the route turns round" {
  layout = Layout(strip(4, Driving { corner: :bottom_right }), 4, repairs_of([:pin(at(1), 1)]))
  expect layout.fate(at(1)) == weighed(1)
  expect holds(layout).map(hold => (hold.pin_before, hold.pin_after))
    == [(none, at(1)), (at(1), none)]
  expect holds(layout).map(hold => (hold.spots.size, hold.loads.size)) == [(2, 1), (1, 2)]
}

type Event = plain | known | missed | split | repeated

// Drives a harvest, and returns where each plot's grain really went, the repairs that say so, and
// the number of weighings.
fn drive(events: [Event]) -> (List<Fate>, List<Repair>, Size) {
  var truth = List<Fate>(), needed = List<Repair>(), count = 0
  for column, event in events {
    match event {
      :plain => {}
      :known => needed.push(:pin(at(column), count))
      :missed => needed.push(:skip(at(column)))
      :split => needed.push(:join(count + 1))
      :repeated => needed.push(:drop(count + 1))
    }

    truth.push(match event {
      :missed => :skipped
      :split => weighed(count, count: 2)
      else => weighed(count)
    })

    count += match event {
      :missed => 0
      :split | :repeated => 2
      else => 1
    }
  }

  (truth, needed, count)
}

test "the true repairs recover any harvest" (events: List<Event>) {
  (truth, needed, count) = drive(events)
  layout = Layout(strip(events.size), count, repairs_of(needed))
  expect holds(layout) == []
  for column, fate in truth { expect layout.fate(at(column)) == fate }
}

test "a mistake that isn't repaired holds back just the plots between its two pins" (
  before: List<Event>,
  after: List<Event>,
) {
  events = before + [each(Event.missed, :split, :repeated)] + after
  (truth, needed, count) = drive(events)
  var repairs = repairs_of(needed)
  repairs.remove(needed[before.count(event => event != :plain)])
  from = before.find_last_where(event => event == :known) else -1
  to = before.size + 1 + (after.find(:known) else after.size)

  layout = Layout(strip(events.size), count, repairs)
  expect holds(layout).size == 1
  for column, fate in truth {
    is_held = from < column < to and not repairs.has(:skip(at(column)))
    expect holds(layout)[0].spots.has(at(column)) == is_held
    expect if is_held {
      layout.fate(at(column)) is :held(_)
    } else {
      layout.fate(at(column)) == fate
    }
  }
}

test "the ends of the harvest count as pins" {
  spots = strip(4).spots
  extra_at_start = Layout(strip(4), 5, repairs_of([:pin(at(1), 2)]))
  expect spots.map(spot => extra_at_start.fate(spot))
    == [:held(Load { first: 0, end: 1 }), weighed(2), weighed(3), weighed(4)]

  extra_at_end = Layout(strip(4), 5, repairs_of([:pin(at(2), 2)]))
  expect spots.map(spot => extra_at_end.fate(spot))
    == [weighed(0), weighed(1), weighed(2), :held(Load { first: 3, end: 4 })]
}

test "crossed pins hold back a stretch whose counts agree, but not one that's clear of them" {
  layout = Layout(strip(7), 7, repairs_of([:pin(at(1), 1), :pin(at(3), 0), :pin(at(5), 5)]))
  expect strip(7).spots.map(spot => layout.fate(spot))
    == [:held(none), weighed(1), :held(none), weighed(0), :held(none), weighed(5), weighed(6)]
}

// With so few, drawn repairs often meet. Some name a plot or a weighing that isn't there.
type Few = Int where 0 <= it <= 7
type Guess = pin(Few, Few) | skip(Few) | join(Few) | drop(Few)

test "whatever the repairs, the stretches that are listed agree with the plots" (
  length: Few,
  count: Few,
  guesses: List<Guess>,
) {
  var repairs = Repairs()
  for guess in guesses {
    repair: Repair = match guess {
      :pin(column, weighing) => :pin(at(column), weighing)
      :skip(column) => :skip(at(column))
      :join(weighing) => :join(weighing)
      :drop(weighing) => :drop(weighing)
    }

    if repairs.clash_with(repair) is none { repairs.add(repair) }
  }

  route = strip(length)
  layout = Layout(route, count, repairs)
  var listed = List<Spot>()
  for stretch in layout.stretches {
    expect stretch.pin_before == listed.last()
    for index, spot in stretch.spots {
      expect layout.fate(spot)
        == if stretch.is_held {
          :held(stretch.loads.get(index))
        } else {
          :weighed(stretch.loads[index])
        }
    }

    expect stretch.is_held == (stretch.is_crossed or stretch.surplus() != 0)
    listed.extend(stretch.spots)
    if stretch.pin_after is some(spot) { listed.push(spot) }
  }

  expect listed == route.spots.filter(spot => not repairs.has(:skip(spot)))
}
