// How figures and weighings are written. People count weighings from 1.
import ./grain { Grain, Precise, Units }
import ./layout { Load }
import ./log { Thousandths }
import ./plan { Plan }
import ./repairs { Repair }

pub fn number(weighing: Int) -> Text { "#{weighing + 1}" }

pub fn read_number(typed: Str, weighing_count: Size) -> Size? {
  given = try typed.trim().to_int()
  if 1 <= given <= weighing_count { given - 1 } else { none }
}

pub fn numbers(load: Load) -> Text {
  List.filled_by(load.end - load.first, offset => number(load.first + offset)).join(" + ")
}

pub fn yield(amount: Precise, units: Units) -> Text {
  rounded = amount.round(units.places, :half_up) else panic("a yield is far from its type's limit")
  F64(rounded).to_fixed(units.places)
}

// Keeps every digit, and at least one decimal, so that a column of readings lines up.
pub fn as_read<D: Decimal>(amount: D) -> Text {
  digits = amount.text().without_trailing_zeros()
  if digits.has('.') { digits } else { "{digits}.0" }
}

pub fn weight(amount: Thousandths, units: Units) -> Text {
  "{amount.text().without_trailing_zeros()} {units.weight}"
}

pub fn reading(grain: Grain?, units: Units) -> Text {
  sample = grain else return "no weight"
  weighed = weight(sample.weight, units)
  if sample.moisture is some(moisture) { "{weighed} at {moisture.to_fixed(1)}%" } else { weighed }
}

pub fn listed(items: [Text]) -> Text {
  if items.size < 2 { return items.join("") }
  "{items[..items.size - 1].join(", ")} and {items[items.size - 1]}"
}

pub fn capitalized(text: Str) -> Text {
  first = text.first_bytes(1)
  first.upper_ascii() + (text.strip_prefix(first) else text)
}

pub fn repairs(all: [Repair], plan: Plan) -> Text { all.map(made => repair(made, plan)).join("; ") }

pub fn repair(made: Repair, plan: Plan) -> Text {
  capitalized(match made {
    :pin(spot, weighing) => "{plan.title_at(spot)} is pinned to {number(weighing)}"
    :skip(spot) => "{plan.title_at(spot)} was skipped"
    :join(weighing) => "{number(weighing)} is joined to {number(weighing - 1)}"
    :drop(weighing) => "{number(weighing)} is dropped"
    :leave_out(spot) => "{plan.title_at(spot)} is left out"
  })
}
