// Trials for tests to draw, and what their plots yield, worked out without the page's rules.
import ./fixtures { at }
import ./grain { Settings, Units }
import ./repairs { Repairs }
import ./textbook { Point }
import ./trial { Trial }

pub type Hybrid = ash | elm | oak
pub type Block = north | middle | south

// What happened when the combine reached a plot. A `doubled` one hasn't been repaired.
pub table Event | status: Str {
  plain         | "Used"
  split         | "Used"
  doubled       | "Held back"
  missed        | "Skipped"
  distrusted    | "Left out"
  unweighed     | "No weight"
  bare          | "Weighs nothing"
  unsampled     | "No moisture"
}

pub type Small = Int where 1 <= it <= 40

// `rest` is the second weighing of a plot that had two.
pub data Sown {
  hybrid: Hybrid,
  block: Block,
  event: Event,
  weight: Small,
  moisture: Small,
  rest: (Small, Small),
  length: Small?,
  area: Small?,
}

pub fn Sown.size(self) -> Int { @area else ((@length else 20) * 3) }

pub fn Sown.mean_moisture(self) -> F64 {
  if @event != :split { return F64(@moisture) }
  F64(@weight * @moisture + @rest.0 * @rest.1) / F64(@weight + @rest.0)
}

pub fn Sown.by_hand(self, units: Units) -> F64? {
  dry_percents = match @event {
    :plain => @weight * (100 - @moisture)
    :split => @weight * (100 - @moisture) + @rest.0 * (100 - @rest.1)
    else => return none
  }

  at_15_percent = F64(dry_percents) / 85.0
  if units == :us {
    (at_15_percent / 56.0) / (F64(@size()) / 43_560.0)
  } else {
    (at_15_percent / 1000.0) / (F64(@size()) / 10_000.0)
  }
}

pub fn points(plots: [Sown], units: Units) -> List<Point> {
  plots.filter_map(plot => Point {
    variety: plot.hybrid.name,
    block: plot.block.name,
    amount: try plot.by_hand(units),
  })
}

pub fn average(amounts: [F64]) -> F64? {
  if amounts.is_empty() { none } else { amounts.sum() / F64(amounts.size) }
}

pub fn Sown.lines(self) -> List<Text> {
  match @event {
    :plain | :distrusted => ["{@weight} {@moisture}"]
    :split | :doubled => ["{@weight} {@moisture}", "{@rest.0} {@rest.1}"]
    :missed => []
    :unweighed => ["NA {@moisture}"]
    :bare => ["0.9 {@moisture}"]
    :unsampled => ["{@weight} 0"]
  }
}

// One range, with a border before the plots and an alley after them, both of which have grain.
// Every stop that can be is pinned, so only the doubled plots are held back.
pub fn trial(plots: [Sown], units: Units) -> Trial {
  var plan: List<Text> = ["plot,range,column,variety,rep,length,area", ",1,0,border"]
  var log: List<Text> = ["77 17"], repairs = Repairs()
  repairs.add(:pin(at(0), 0))
  for index, plot in plots {
    spot = at(index + 1)
    sizes = [plot.length, plot.area].map(size => size.map(it => "{it}") else "").join(",")
    plan.push("P{spot.column},1,{spot.column},{plot.hybrid.name},{plot.block.name},{sizes}")
    if plot.event is not :missed | :doubled { repairs.add(:pin(spot, log.size)) }
    match plot.event {
      :split => repairs.add(:join(log.size + 1))
      :missed => repairs.add(:skip(spot))
      :distrusted => repairs.add(:leave_out(spot))
      else => {}
    }

    log.append(plot.lines())
  }

  plan.push(",1,{plots.size + 1},alley")
  repairs.add(:pin(at(plots.size + 1), log.size))
  log.push("66 16")

  Trial {
    plan_text: plan.join("\n"),
    log_text: log.join("\n"),
    settings: Settings { units, length: 20, width: 3, standard_moisture: 15 },
    repairs,
  }
}
