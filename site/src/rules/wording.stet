// How figures and weighings are written. People count weighings from 1.
import ./grain { Grain, Precise, Units }
import ./layout { Load }

pub fn number(weighing: Int) -> Text { "#{weighing + 1}" }

pub fn numbers(load: Load) -> Text {
  List.filled_by(load.end - load.first, offset => number(load.first + offset)).join(" + ")
}

pub fn yield(amount: Precise, units: Units) -> Text {
  rounded = amount.round(units.places, :half_up) else panic("a yield is far from its type's limit")
  F64(rounded).to_fixed(units.places)
}

pub fn reading(grain: Grain?, units: Units) -> Text {
  sample = grain else return "no weight"
  weight = "{sample.weight.text().without_trailing_zeros()} {units.weight}"
  if sample.moisture is some(moisture) { "{weight} at {moisture.to_fixed(1)}%" } else { weight }
}

pub fn capitalized(text: Str) -> Text {
  first = text.first_bytes(1)
  first.upper_ascii() + (text.strip_prefix(first) else text)
}
