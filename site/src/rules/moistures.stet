// The moisture that a plot takes from the others of its variety, if the sensor missed its own.
import ./harvest { Stop }
import ./log { Moisture }

// It has each variety that has a reading to give.
pub fn by_variety(stops: [Stop]) -> Map<Text, Moisture> {
  claim every name: Text { result.get(name)?.units == mean_of(readings_of(name, stops)) }

  var readings = Map<Text, List<F64>>()
  for index, stop in stops {
    invariant every name: Text {
      match readings.get(name) {
        some(found) =>
          not found.is_empty() and identical(found[..], readings_of(name, stops[..index]))
        none => readings_of(name, stops[..index]).is_empty()
      }
    }

    if stop.outcome is :used(_) and stop.grain?.moisture is some(reading) {
      readings.get_or_insert(stop.cell.variety, []).push(reading)
    }
  }

  var means = Map<Text, Moisture>()
  for variety, own in readings {
    invariant every name: Text {
      means.get(name)?.units
        == if _rest.has(name) { none } else { mean_of(readings_of(name, stops)) }
    }

    means[variety] = rounded_mean(own)
  }

  means
}

// Only a plot that's used gives a reading, and only its own.
pub spec fn readings_of(name: Str, stops: [Stop]) -> [F64] {
  stops.filter_map(stop => if stop.cell.variety == name and stop.outcome is :used(_) {
    stop.grain?.moisture
  } else {
    none
  })
}

// In hundredths. Each reading counts once, and a half goes up.
pub spec fn mean_of(readings: [F64]) -> Int? {
  if readings.is_empty() { return none }
  total = readings.sum(reading => trillionths_above(reading))
  (total + 5_000_000_000 * readings.size) / (10_000_000_000 * readings.size)
}

// Adding floats would leave many a mean just short of its half, as it does that of 18.01 and 21.02.
fn rounded_mean(readings: [F64]) -> Moisture {
  require not readings.is_empty()
  claim mean_of(readings) == result.units

  // But for rounding, it's no drier than the driest, and no wetter than the wettest.
  claim any reading in readings {
    trillionths_above(reading) < result.units * 10_000_000_000 + 5_000_000_000
  }

  claim any reading in readings {
    trillionths_above(reading) >= result.units * 10_000_000_000 - 5_000_000_000
  }

  total = readings.sum(trillionths_above)
  hundredth = i128(10_000_000_000) * readings.size
  mean = Moisture.units(Int((total + hundredth / 2) / hundredth))
  proof one_reaches(readings, mean.units * 10_000_000_000 - 5_000_000_000)
  mean
}

proof fn one_reaches(readings: [F64], bound: Int) {
  claim if not readings.is_empty() and readings.sum(trillionths_above) >= bound * readings.size {
    any reading in readings { trillionths_above(reading) >= bound }
  }

  if not readings.is_empty() { one_reaches(readings[..readings.size - 1], bound) }
}

// A joined plot's moisture can have endless decimals. This is over it by two trillionths at most.
fn trillionths_above(reading: F64) -> i128 {
  claim if 0.0 <= reading <= 100.0 { reading * 1e12 < F64(result) <= reading * 1e12 + 2.0 }

  i128((reading * 1e12).round().to_int(low: 0) else panic("no moisture is below 0")) + 1
}
