// The degrees of freedom, and t at 0.05 and at 0.10, as statistical tables print them.
const printed: List<(Int, F64, F64)> = [
  (1, 12.706, 6.314), (2, 4.303, 2.920), (3, 3.182, 2.353), (4, 2.776, 2.132), (5, 2.571, 2.015),
  (10, 2.228, 1.812), (29, 2.045, 1.699), (30, 2.042, 1.697), (120, 1.980, 1.658),
  (1000, 1.962, 1.646), (100_001, 1.960, 1.645),
]

test "t is as the tables print it" {
  for (freedom, at_five, at_ten) in printed {
    expect two_sided_t(:five_percent, freedom).is_near(at_five, 0.0005)
    expect two_sided_t(:ten_percent, freedom).is_near(at_ten, 0.0005)
  }
}

fn density(t: F64, n: F64) -> F64 {
  peak = (((n + 1.0) / 2.0).ln_gamma() - (n / 2.0).ln_gamma()).exp() / (n * math.pi).sqrt()
  peak * (1.0 + t * t / n).pow(-(n + 1.0) / 2.0)
}

type Freedom = Int where 1 <= it <= 5000

test "the area under Student's curve, beyond t on both sides, is the level" (
  level: Level,
  freedom: Freedom,
) {
  // By Simpson's rule.
  (step, n) = (two_sided_t(level, freedom) / 500.0, F64(freedom))
  var area = 0.0
  for strip in 0..500 {
    heights = [0.0, 0.5, 1.0].map(part => density((F64(strip) + part) * step, n))
    area += step * (heights[0] + 4.0 * heights[1] + heights[2]) / 6.0
  }

  expect (1.0 - 2.0 * area).is_near(if level.label == "0.05" { 0.05 } else { 0.1 }, 1e-9)
}
