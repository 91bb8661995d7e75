// The moisture that a plot takes from the others of its variety, if the sensor missed its own.
import ./harvest { Stop }
import ./log { Moisture }

// It has each variety that has a reading to give.
pub fn by_variety(stops: [Stop]) -> Map<Text, Moisture> {
  var readings = Map<Text, List<F64>>()
  for stop in stops {
    if stop.outcome is :measured(_) and stop.grain?.moisture is some(reading) {
      readings.get_or_insert(stop.cell.variety, []).push(reading)
    }
  }

  Map.of(readings.keys(), variety => (variety, rounded_mean(readings[variety])))
}

// Adding floats would leave many a mean just short of its half, as it does that of 18.01 and 21.02.
fn rounded_mean(readings: [F64]) -> Moisture {
  require not readings.is_empty()

  total = readings.sum(trillionths_above)
  hundredth = i128(10_000_000_000) * readings.size
  Moisture.units(Int((total + hundredth / 2) / hundredth))
}

// A joined plot's moisture can have endless decimals. This is over it by two trillionths at most.
fn trillionths_above(reading: F64) -> i128 {
  i128((reading * 1e12).round().to_int() else panic("a moisture is a percentage")) + 1
}
