// Why a yield that's counted may still be wrong.
import ./layout { Stretch }
import ./plan { Spot }

pub table Doubt   | label: Str {
  beside_held     | "Beside a held stretch"
  alley_has_grain | "Alley has grain"
}

// The stops that have each doubt, if they're used.
pub type Doubts { beside_held: Set<Spot>, alley_has_grain: Set<Spot> }

pub fn Doubts.new(stretches: [Stretch], alleys_with_grain: Set<Spot>) -> Doubts {
  claim every spot: Spot {
    result.beside_held.has(spot) == any stretch in stretches { is_held_beside(stretch, spot) }
  }

  claim every spot: Spot {
    result.alley_has_grain.has(spot)
      == any stretch in stretches { shares_stretch(stretch, spot, alleys_with_grain) }
  }

  var found = Doubts { beside_held: Set(), alley_has_grain: Set() }
  for index, stretch in stretches {
    invariant every spot: Spot {
      found.alley_has_grain.has(spot)
        == any done in stretches[..index] { shares_stretch(done, spot, alleys_with_grain) }
    }

    if stretch.is_held and stretch.pin_before is some(pin) { found.beside_held.add(pin) }
    if stretch.is_held and stretch.pin_after is some(pin) { found.beside_held.add(pin) }
    if stretch.spots.any(spot => alleys_with_grain.has(spot)) {
      for spot in stretch.spots { found.alley_has_grain.add(spot) }
    }
  }

  found
}

pub fn Doubts.at(self, spot: Spot) -> Doubt? {
  if @beside_held.has(spot) { return :beside_held }
  if @alley_has_grain.has(spot) { :alley_has_grain } else { none }
}

pub spec fn is_held_beside(stretch: Stretch, spot: Spot) -> Bool {
  stretch.is_held and (stretch.pin_before == spot or stretch.pin_after == spot)
}

spec fn shares_stretch(stretch: Stretch, spot: Spot, others: Set<Spot>) -> Bool {
  stretch.spots.has(spot) and any other in stretch.spots { others.has(other) }
}
