// Student's t, which says how large a difference chance alone could make.
import math

// How often two varieties that are really equal will be told apart.
pub table Level | label: Str | chance: F64 {
  five_percent  | "0.05"     | 0.05
  ten_percent   | "0.10"     | 0.10
}

// It halves an angle's range, since that has an end, and t's hasn't.
pub fn two_sided_t(level: Level, freedom: Int) -> F64 {
  require freedom >= 1

  var low = 0.0, high = math.pi / 2.0
  for _ in 0..52 {
    middle = (low + high) / 2.0
    if chance_within(middle, freedom) < 1.0 - level.chance { low = middle } else { high = middle }
  }

  F64(freedom).sqrt() * high.tan()
}

// The chance that t is within √freedom × tan(angle) of 0. The series is exact, and is 26.7.3 and
// 26.7.4 in Abramowitz and Stegun.
fn chance_within(angle: F64, freedom: Int) -> F64 {
  (cosine, is_odd) = (angle.cos(), freedom % 2 == 1)
  var term = if is_odd { cosine } else { 1.0 }, total = 0.0
  for power in freedom % 2..freedom - 1 by 2 {
    total += term
    term *= cosine * cosine * F64(power + 1) / F64(power + 2)
  }

  if is_odd { (angle + angle.sin() * total) * 2.0 / math.pi } else { angle.sin() * total }
}
