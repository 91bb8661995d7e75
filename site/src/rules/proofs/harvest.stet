// Carries what Doubts proves of bare spots over to a harvest's stops.
part of harvest

proof fn doubts_have_cause(
  stops: [Stop],
  stretches: [Stretch],
  alleys_with_grain: Set<Spot>,
  in_doubt: Doubts,
  settings: Settings,
) {
  require identical(in_doubt, Doubts(stretches, alleys_with_grain))
  require every stop in stops {
    alleys_with_grain.has(stop.spot) == casts_doubt(stop, settings)
  }

  require every spot in alleys_with_grain {
    any stop in stops { stop.spot == spot }
  }

  require every stop in stops {
    stop.doubt == if stop.outcome is :used(_) { in_doubt.at(stop.spot) } else { none }
  }

  claim every stop in stops { stop.doubt == doubt_of(stop, stops, stretches, settings) }

  // This saves the prover a long search.
  prove every stretch in stretches {
    (any spot in stretch.spots { alleys_with_grain.has(spot) }) == any other in stops {
      stretch.spots.has(other.spot) and casts_doubt(other, settings)
    }
  }
}
