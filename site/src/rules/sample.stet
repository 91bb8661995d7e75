// An invented trial to practice on: 48 hybrids in four blocks, with three slips in its log.
import random
import ./plan { Kind, Spot }
import ./repairs { Repairs }
import ./trial { Trial }

const column_count = 18
const range_count = 15
const brands: List<Text> = ["Amber", "Bluestem", "Cardinal", "Loess", "Prairie", "Tallgrass"]
const hybrid_count = 48

pub const split_at = Spot { range: 10, column: 4 }
pub const repeated_at = Spot { range: 6, column: 11 }
pub const skipped_at = Spot { range: 2, column: 17 }

// The driver wrote down the combine's count at these plots.
const staked: List<Spot> = [
  Spot { range: 15, column: 3 },
  Spot { range: 15, column: 6 },
  Spot { range: 1, column: 10 },
  Spot { range: 1, column: 13 },
  Spot { range: 1, column: 16 },
]

pub fn trial() -> Trial {
  var rng = random.new(2026)
  field = plant(edit rng)
  var plan_text = "plot,range,column,hybrid,length,rep\n", lines = List<Text>(), repairs = Repairs()
  var notes = ""
  for stand in field {
    plan_text.add(stand.plan_line())
    if staked.has(stand.spot) {
      repairs.add(:pin(stand.spot, lines.size)) catch _ { panic("each stake is on its own plot") }
    }

    if stand.spot == skipped_at { notes = "# Drove round plot {stand.name}: standing water.\n" }
    lines.append(stand.log_lines())
  }

  log_text = "{notes}weight,moisture\n{lines.join("\n")}\n"
  Trial { name: "Sample: Creek Farm hybrids", plan_text, log_text, repairs }
}

data Stand {
  spot: Spot,
  name: Text = "",
  hybrid: Text,
  weight: F64,
  moisture: F64,
  length: F64 = 17.5,
  block: Text = "",
}

fn Stand.plan_line(self) -> Text {
  "{@name},{@spot.range},{@spot.column},{@hybrid},{@length.to_fixed(1)},{@block}\n"
}

fn Stand.log_lines(self) -> List<Text> {
  if @spot == skipped_at { return [] }
  if @spot == split_at {
    return [line(@weight * 0.55, @moisture), line(@weight * 0.45, @moisture + 0.2)]
  }

  List.filled(if @spot == repeated_at { 2 } else { 1 }, line(@weight, @moisture))
}

fn line(weight: F64, moisture: F64) -> Text { "{weight.to_fixed(1)},{moisture.to_fixed(1)}" }

// In the order in which it's harvested: up the first column, down the second, and so on.
fn plant(edit rng: random.Rng) -> List<Stand> {
  vigors = List.filled_by(hybrid_count, _ => 1.7 * rng.normal())
  var blocks = List.filled(4, List.filled_by(hybrid_count, hybrid => hybrid))
  for edit block in blocks { rng.shuffle(edit block) }

  var field = List<Stand>()
  for column in 1..=column_count {
    for step in 1..=range_count {
      spot = Spot { range: if column % 2 == 1 { step } else { range_count + 1 - step }, column }
      field.push(grow(spot, blocks[spot.range / 4], vigors, edit rng))
    }
  }

  field
}

fn grow(spot: Spot, block: [Int], vigors: [F64], edit rng: random.Rng) -> Stand {
  if spot.range % 4 == 0 {
    return Stand { spot, hybrid: "alley", weight: 0.24 * rng.float(), moisture: 0.0 }
  }

  soil = 25.0 + 1.3 * (F64(spot.column) / 3.0 + F64(spot.range) / 5.0).sin() + 0.7 * rng.normal()
  if spot.column == 1 or spot.column == column_count {
    return Stand { spot, hybrid: "border", weight: soil - 2.0, moisture: 18.0 + rng.float() }
  }

  position = (spot.range % 4 - 1) * (column_count - 2) + spot.column - 2
  hybrid = block[position]
  days = 100 + 2 * (hybrid / brands.size) + hybrid % 2

  // The headland cuts the last range short.
  length = if spot.range == range_count { 16.0 } else { 17.5 }

  Stand {
    spot,
    name: "{100 * (spot.range / 4 + 1) + position + 1}",
    hybrid: "{brands[hybrid % brands.size]} {days}",
    weight: (soil + vigors[hybrid]) * length / 17.5,
    moisture: 16.0 + 0.35 * F64(days - 100) + rng.float(),
    length,
    block: "{spot.range / 4 + 1}",
  }
}
