// Draws untidy harvests, and works out their doubts apart from the page's rules.
import ./export_rows
import ./exports
import ./fixtures { at, strip }
import ./repairs { Repair, Repairs }

type Sown = ash | oak | alley | border
type Line = Int where 0 <= it <= 9

// What the combine recorded at a stop, and what she said of it. A guess may be any line, or none.
type Event = plain | pinned | guessed(Line) | skipped | left_out | joined | doubled | missed

data Visit { sown: Sown, has_grain: Bool, event: Event }
data Drawn { visits: List<Visit>, log: List<Bool>, repairs: Repairs }

// The first stop is always a plot with a weighing, since a trial needs both.
fn draw(is_first_pinned: Bool, others: [Visit]) -> Drawn {
  first = Visit {
    sown: :ash,
    has_grain: true,
    event: if is_first_pinned { :pinned } else { :plain },
  }

  var drawn = Drawn { visits: [first] + others, log: [], repairs: Repairs() }
  for index, visit in copy drawn.visits {
    (spot, line) = (at(index + 1), drawn.log.size)
    repair: Repair? = match visit.event {
      :pinned => :pin(spot, line)
      :guessed(other) => :pin(spot, other)
      :skipped => :skip(spot)
      :left_out => :leave_out(spot)
      :joined => :join(line + 1)
      else => none
    }

    if repair is some(made) and drawn.repairs.clash_with(made) is none { drawn.repairs.add(made) }
    if visit.event is not :skipped | :missed { drawn.log.push(visit.has_grain) }
    if visit.event is :joined | :doubled { drawn.log.push(visit.has_grain) }
  }

  drawn
}

// The doubt that each stop has if it's used.
fn by_hand(drawn: Drawn) -> List<Text> {
  loads =
    List.filled_by(drawn.log.size, line => line).filter(line => not drawn.repairs.has(:join(line)))
  stops = List
    .filled_by(drawn.visits.size, stop => stop)
    .filter(stop => not drawn.repairs.has(:skip(at(stop + 1))))

  // Each pin's place among the stops and among the loads, with one beyond each end.
  var pins: List<(Int, Int)> = [(-1, -1)]
  for place, stop in stops {
    line = drawn.repairs.pin_at(at(stop + 1)) else continue
    pins.push((place, loads.find(line) else continue))
  }

  pins.push((stops.size, loads.size))
  var doubts = List.filled(drawn.visits.size, Text(""))
  for next in 1..pins.size {
    (before, after) = (pins[next - 1], pins[next])
    if after.0 - before.0 != after.1 - before.1
        or pins[..next].any(pin => pin.1 > before.1)
        or pins[next..].any(pin => pin.1 < after.1) {
      for place in [before.0, after.0] {
        doubts[stops.get(place) else continue] = "Beside a held stretch"
      }

      continue
    }

    between = stops[before.0 + 1..after.0]
    for offset, stop in between {
      if drawn.visits[stop].sown == :alley and drawn.log[loads[before.1 + 1 + offset]] {
        for other in between { doubts[other] = "Alley has grain" }
      }
    }
  }

  doubts
}

fn expect_doubts_exported(drawn: Drawn) {
  harvest = strip(
    drawn.visits.map(visit => visit.sown.name).join(" "),
    drawn.log.map(has_grain => if has_grain { "9 20" } else { "0.2 0" }).join(" / "),
    made: drawn.repairs.all,
  )

  doubts = by_hand(drawn)
  plots = export_rows.read(exports.by_plot(harvest))
  for row in plots {
    column = row.cell("Column").to_int() else panic("a column is a number")
    expect row.cell("Doubt") == if row.cell("Status") == "Used" { doubts[column - 1] } else { "" }
    expect row.cell("Block") == "" and row.cell("Moisture filled") == ""
  }

  for row in export_rows.read(exports.by_variety(harvest, :five_percent)) {
    own = plots.filter(plot => plot.cell("Variety") == row.cell("Variety"))
    expect row.cell("Doubtful") == "{own.count(plot => plot.cell("Doubt") != "")}"
  }
}

test "both exports give a plot a doubt just if it's used and has cause for one" (
  is_first_pinned: Bool,
  others: List<Visit>,
) {
  expect_doubts_exported(draw(is_first_pinned, others))
}

// Few drawn stretches have counts that agree, and only those can be put in doubt by an alley.
test "so they do in every field of four stops" {
  set_time_limit(120s)
  var visits = List<Visit>()
  for (sown, has_grain) in [(Sown.oak, true), (Sown.alley, true), (Sown.alley, false)] {
    for event in [Event.plain, :pinned, :guessed(1), :skipped, :doubled, :missed] {
      visits.push(Visit { sown, has_grain, event })
    }
  }

  is_first_pinned = each(false, true)
  for second in visits {
    for third in visits {
      for fourth in visits {
        expect_doubts_exported(draw(is_first_pinned, [second, third, fourth]))
      }
    }
  }
}
