// What the field picture shows, in the units of its drawing.
import ./harvest { Harvest, Stop }
import ./plan { Plan, Spot }
import ./wording

pub const tile_width = 54
pub const tile_height = 36
pub const shade_count = 7

pub table Layer | label: Str {
  weight        | "Weight"
  moisture      | "Moisture"
  yield         | "Yield"
}

pub type Look = crop | border | alley | held | missing | wrong

pub data Tile {
  key spot: Spot,
  x: Int,
  y: Int,
  name: Text,
  variety: Text,
  figure: Text,
  description: Text,
  look: Look,
  shade: Int,
  is_pinned: Bool,
  is_joined: Bool,
}

// The shades run from `low` to `high`.
pub data Picture { tiles: List<Tile>, low: F64, high: F64 }

pub fn draw(harvest: Harvest, layer: Layer) -> Picture {
  crops = harvest.stops.filter(stop => look_of(harvest, stop) == :crop)
  values = crops.filter_map(stop => value_of(stop, layer)).sorted()

  // A few freak plots would otherwise leave all the rest in one shade.
  trimmed = values.size / 25
  (low, high) = (values.get(trimmed) else 0.0, values.get(values.size - 1 - trimmed) else 0.0)
  tiles = harvest.stops.map(
    stop => tile_of(harvest, stop, layer, shade_of(value_of(stop, layer), low, high))
  )

  Picture { tiles, low, high }
}

fn shade_of(value: F64?, low: F64, high: F64) -> Int {
  if high <= low { return shade_count / 2 }
  (((value else low) - low) / (high - low) * F64(shade_count)).floor()
    .to_int_clamped(0, shade_count - 1)
}

// The middle of a spot's tile. Range 1 is at the bottom.
pub fn center(plan: Plan, spot: Spot) -> (Int, Int) {
  (across, up) = plan.offsets(spot)
  (across * tile_width + tile_width / 2, (plan.ranges.size - up) * tile_height - tile_height / 2)
}

fn tile_of(harvest: Harvest, stop: Stop, layer: Layer, shade: Int) -> Tile {
  (x, y) = center(harvest.plan, stop.spot)
  Tile {
    spot: stop.spot,
    x,
    y,
    name: if stop.cell.kind == :plot { ending(stop.cell.name) } else { stop.cell.kind.name },
    variety: stop.cell.variety,
    figure: figure_of(harvest, stop, layer),
    description: describe(harvest, stop),
    look: look_of(harvest, stop),
    shade,
    is_pinned: harvest.repairs.pin_at(stop.spot) is not none,
    is_joined: stop.fate.shown() is some(load) and load.end - load.first > 1,
  }
}

// Long plot names tend to differ only at their ends.
fn ending(name: Str) -> Text {
  extra = name.char_count() - 7
  if extra <= 0 { return name }
  var kept = "…", seen = 0
  for c in name.chars {
    if seen > extra { kept.push_char(c) }
    seen += 1
  }

  kept
}

pub fn look_of(harvest: Harvest, stop: Stop) -> Look {
  if harvest.looks_wrong(stop) { return :wrong }
  match (stop.cell.kind, stop.outcome) {
    (_, :missing(:skipped)) => :missing
    (:alley, _) => :alley
    (_, :missing(:held)) => :held
    (:border, _) => :border
    (:plot, :used(_)) => :crop
    (:plot, :missing(_)) => :missing
  }
}

fn value_of(stop: Stop, layer: Layer) -> F64? {
  match layer {
    :weight => F64(try stop.grain?.weight)
    :moisture => stop.moisture()
    :yield => F64(try stop.outcome.yield())
  }
}

fn figure_of(harvest: Harvest, stop: Stop, layer: Layer) -> Text {
  if stop.fate == :skipped { return "skip" }
  if layer == :yield and stop.outcome is :used(amount) {
    return wording.yield(amount, harvest.settings.units)
  }

  value_of(stop, layer)?.to_fixed(1) else "–"
}

fn describe(harvest: Harvest, stop: Stop) -> Text {
  var parts: List<Text> = [wording.capitalized(stop.cell.title())]
  if stop.cell.kind == :plot { parts.push(stop.cell.variety) }
  if stop.fate.shown() is some(load) {
    parts.push("{wording.numbers(load)}: {wording.reading(stop.grain, harvest.settings.units)}")
  }

  if stop.filled is some(moisture) { parts.push("moisture filled in at {moisture}%") }
  if stop.outcome is :missing(gap) and gap != :not_a_plot { parts.push(gap.label.lower_ascii()) }
  if harvest.repairs.pin_at(stop.spot) is not none { parts.push("pinned") }
  if harvest.looks_wrong(stop) { parts.push("looks wrong") }
  parts.join(", ")
}
