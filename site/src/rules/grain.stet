// Turns wet weights into yields that can be compared: at one moisture, and for one area.
import json { Json }
import ./log { Moisture, Thousandths, Weighing }
import ./plan { Cell, Measure }

// `factor` turns weight per area into yield. A bushel of corn is 56 lb, and an acre is 43,560 ft².
pub table Units | label: Str                   | weight: Str | length: Str | yield: Str | places: Size | factor: F64 {
  us            | "Pounds, feet and bu/ac"     | "lb"        | "ft"        | "bu/ac"    | 1            | 43_560.0 / 56.0
  metric        | "Kilograms, meters and t/ha" | "kg"        | "m"         | "t/ha"     | 2            | 10.0
}

// `length` and `width` are for the plots that the plan gives no size. Anything that weighs less
// than `least_weight` is chaff or the scale's drift, and counts as nothing.
pub data Settings {
  units: Units = :us,
  length: Measure = 17.5,
  width: Measure = 5,
  standard_moisture: Moisture = 15.5,
  least_weight: Measure = 1,
}

pub Settings is Json

pub fn Settings.is_nothing(self, weight: Thousandths) -> Bool {
  // The weight is in thousandths, and its limit is in hundredths.
  claim result == (weight.units * 100 < @least_weight.units * 1000)

  weight.units < @least_weight.units * 10
}

pub fn Settings.area_of(self, cell: Cell) -> F64 {
  // What the plan gives for a plot always comes before the usual size.
  spec own_area = match (cell.area, cell.length, cell.width) {
    (some(area), _, _) => F64(area)
    (none, some(length), some(width)) => F64(length) * F64(width)
    (none, some(length), none) => F64(length) * F64(@width)
    (none, none, some(width)) => F64(@length) * F64(width)
    (none, none, none) => F64(@length) * F64(@width)
  }

  claim identical(result, own_area)

  if cell.area is some(area) { return F64(area) }
  length = cell.length.map(own => F64(own)) else F64(@length)
  width = cell.width.map(own => F64(own)) else F64(@width)
  length * width
}

// One stop's weighings, taken together.
pub data Grain { weight: Thousandths, moisture: F64? }

// Weights add up, and each moisture counts by its weight. The last few pounds of a plot are often
// too few for a moisture reading, so they're taken to be like the rest. If any weight is missing,
// the total is unknown.
pub fn combine(weighings: [Weighing]) -> Grain? {
  claim (result is none) == any weighing in weighings { weighing.weight is none }
  claim if result is some(sample) {
    sample.weight.units == weighings.sum(weighing => weighing.weight?.units else 0)
  }

  // One good reading is enough for a moisture, and none is ever made up.
  claim if result is some(sample) {
    (sample.moisture is not none) == any weighing in weighings { has_reading(weighing) }
  }

  // A lone weighing keeps its own moisture.
  claim if weighings is [only]
      and only.moisture is some(reading)
      and result?.moisture is some(moisture) {
    (moisture - F64(reading)).abs() <= 1e-9
  }

  var total: Thousandths = 0, sampled = 0.0, water = 0.0
  for index, weighing in weighings {
    invariant if any done in weighings[..index] { has_reading(done) } {
      sampled >= 0.0009
    } else {
      sampled == 0.0
    }

    // These two save the prover a long search for the lone weighing's moisture.
    invariant if index == 0 { sampled == 0.0 and water == 0.0 }
    invariant if index == 1 and sampled > 0.0 and weighings[0].moisture is some(reading) {
      (water / sampled - F64(reading)).abs() <= 1e-9
    }

    weight = try weighing.weight
    total += weight
    if weighing.moisture is some(moisture) and weight > 0 {
      sampled += F64(weight)
      water += F64(weight) * F64(moisture)
    }
  }

  Grain { weight: total, moisture: if sampled > 0.0 { water / sampled } else { none } }
}

spec fn has_reading(weighing: Weighing) -> Bool {
  weighing.moisture is not none and weighing.weight is some(weight) and weight > 0
}

// Yields keep more places than are ever shown, so that an average isn't of rounded figures.
pub type Precise = Decimal(6)
pub type Yield = Precise where 0 < it <= 1_000_000

// It's none if the weight and the size give a yield that no field could have.
pub fn Settings.yield_of(self, cell: Cell, weight: Thousandths, moisture: F64) -> Yield? {
  // The dry matter is the same before and after. These are only tested, since a Decimal is made
  // from a float's printed digits.
  spec dry_matter = F64(weight) * ((100.0 - moisture) / 100.0)
  spec at_standard = dry_matter / ((100.0 - F64(@standard_moisture)) / 100.0)
  spec wanted = at_standard * @units.factor / @area_of(cell)
  tested claim if 0.001 <= wanted <= 999_999.0 { result is not none }
  tested claim if result is some(amount) { (F64(amount) - wanted).abs() <= 0.00001 }

  adjusted = F64(weight) * (100.0 - moisture) / (100.0 - F64(@standard_moisture))
  Yield.of(try Precise.from_float(adjusted / @area_of(cell) * @units.factor, :half_up))
}
