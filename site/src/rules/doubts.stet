// Why a yield that's counted may still be wrong.
import ./layout { Leg }
import ./plan { Spot }

pub table Doubt   | label: Str {
  beside_held     | "Beside a held stretch"
  alley_has_grain | "Alley has grain"
}

// The stops that have each doubt, if they're used.
pub type Doubts { beside_held: Set<Spot>, alley_has_grain: Set<Spot> }

pub fn Doubts.new(legs: [Leg], alleys_with_grain: Set<Spot>) -> Doubts {
  claim every spot: Spot {
    result.beside_held.has(spot) == any leg in legs { is_held_beside(leg, spot) }
  }

  claim every spot: Spot {
    result.alley_has_grain.has(spot)
      == any leg in legs { shares_stretch(leg, spot, alleys_with_grain) }
  }

  var found = Doubts { beside_held: Set(), alley_has_grain: Set() }
  for index, leg in legs {
    invariant every spot: Spot {
      found.alley_has_grain.has(spot)
        == any done in legs[..index] { shares_stretch(done, spot, alleys_with_grain) }
    }

    if leg.is_held and leg.pin_before is some(pin) { found.beside_held.add(pin) }
    if leg.is_held and leg.pin_after is some(pin) { found.beside_held.add(pin) }
    if leg.spots.any(spot => alleys_with_grain.has(spot)) {
      for spot in leg.spots { found.alley_has_grain.add(spot) }
    }
  }

  found
}

pub fn Doubts.at(self, spot: Spot) -> Doubt? {
  if @beside_held.has(spot) { return :beside_held }
  if @alley_has_grain.has(spot) { :alley_has_grain } else { none }
}

pub spec fn is_held_beside(leg: Leg, spot: Spot) -> Bool {
  leg.is_held and (leg.pin_before == spot or leg.pin_after == spot)
}

spec fn shares_stretch(leg: Leg, spot: Spot, others: Set<Spot>) -> Bool {
  leg.spots.has(spot) and any other in leg.spots { others.has(other) }
}
