import random
import ./textbook { Point }

fn expect_as_in_textbook(observations: [Observation]) {
  points = observations.map(it => Point {
    variety: it.variety,
    block: it.block else "",
    amount: F64(it.amount),
  })

  wanted = textbook.regress(points) else {
    expect Fit(observations) fails Unlinked { .. }
    return
  }

  found = Fit(observations)
  expect found.varieties().sorted() == wanted.varieties and found.freedom == wanted.freedom
  expect found.squared_residuals.is_near(wanted.squared_residuals, 1e-6)
  for name in wanted.varieties {
    expect found.fitted(name).is_near(wanted.adjusted(name) else panic("it was fitted"), 1e-8)
  }

  pairs = wanted.pairs()
  for (a, b) in pairs {
    expect found.pair_variance(a, b).is_near(wanted.pair_variance(a, b), 1e-9)
  }

  if not pairs.is_empty() {
    total = pairs.sum(((a, b)) => wanted.pair_variance(a, b))
    expect found.mean_pair_variance().is_near(total / F64(pairs.size), 1e-9)
  }
}

fn seen(variety: Int, block: Int, amount: Int) -> Observation {
  Observation { variety: "V{variety}", block: "{block}", amount }
}

test "every design of up to three varieties and three blocks is fitted as in a textbook" {
  set_time_limit(120s)

  // Each variety has no plot in a block, or one, or two.
  for design in 1..3.pow(9) {
    var observations = List<Observation>()
    for cell in 0..9 {
      for twin in 0..design / 3.pow(cell) % 3 {
        observations.push(seen(cell % 3, cell / 3, (cell * cell + 5 * twin) % 11))
      }
    }

    expect_as_in_textbook(observations)
  }
}

test "so are larger ones, whether they have more varieties or more blocks" (seed: u16) {
  var rng = random.new(seed)
  (varieties, blocks) = (1 + rng.below(12), 1 + rng.below(12))
  expect_as_in_textbook(
    List.filled_by(
      1 + rng.below(50),
      _ => seen(rng.below(varieties), rng.below(blocks), rng.below(200) - 100),
    )
  )
}

test "a long chain is linked, and names a pair from its two ends when it's cut" {
  // Each variety is 1 above the one before it. They're listed from the far end, after the first.
  chain = List.filled_by(400, at => seen((at + 1) / 2, at / 2, at % 2))
  found = Fit(chain[..1] + chain[1..].reversed())
  expect (found.fitted("V200") - found.fitted("V0")).is_near(200.0, 1e-8)
  expect found.pair_variance("V0", "V200").is_near(400.0, 1e-8) and found.freedom == 0
  expect Fit(chain[..201] + chain[202..]) fails Unlinked { one: "V0", other: "V101" }
}
