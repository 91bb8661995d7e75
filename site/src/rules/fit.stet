// Fits amount = variety + block by least squares.
import math
import ./cholesky { Cholesky }

pub data Observation { variety: Text, block: Text?, amount: Int }

// No chain of shared blocks leads from one of these varieties to the other.
pub data Unlinked { one: Text, other: Text }

// `fitted` is averaged equally over the blocks. The variance of a difference between two varieties
// is the sum of their `own`, and of the squared distance between their `points`, in units of one
// observation's variance.
data Estimate { fitted: F64, own: F64, point: List<F64> }

pub type Fit {
  estimates: Map<Text, Estimate>,
  pub readonly squared_residuals: F64,
  pub readonly freedom: Int,
}

pub fn Fit.new(observations: [Observation]) -> Fit {
  require not observations.is_empty()

  var varieties = Map<Text, Size>(), blocks = Map<Text?, Size>(), plots = List<Numbered>()
  for seen in observations {
    plots.push(Numbered {
      variety: varieties.get_or_insert(seen.variety, varieties.size),
      block: blocks.get_or_insert(seen.block, blocks.size),
      amount: F64(seen.amount),
    })
  }

  names = varieties.keys()
  if linked_to_first(plots, names.size, blocks.size).find(false) is some(other) {
    fail Unlinked { one: names[0], other: names[other] }
  }

  (estimates, squared_residuals) = estimate(plots, names.size, blocks.size)
  Fit {
    estimates: Map.of(names, name => (name, estimates[varieties[name]])),
    squared_residuals,
    freedom: plots.size - names.size - blocks.size + 1,
  }
}

pub fn Fit.varieties(self) -> List<Text> { @estimates.keys() }

pub fn Fit.fitted(self, variety: Str) -> F64 { @estimates[variety].fitted }

// The variance of the difference between two varieties, in units of one observation's.
pub fn Fit.pair_variance(self, one: Str, other: Str) -> F64 {
  (a, b) = (@estimates[one], @estimates[other])
  a.own + b.own + squared_distance(a.point, b.point)
}

// The mean of that over all pairs. Their squared distances add up to the number of points times
// those from the center, so no pair has to be visited.
pub fn Fit.mean_pair_variance(self) -> F64 {
  all = @estimates.values()
  count = F64(all.size)
  center = center_of(all.map(it => it.point))
  2.0 * all.sum(it => it.own / count + squared_distance(it.point, center) / (count - 1.0))
}

fn center_of(points: [List<F64>]) -> List<F64> {
  var center = List.filled(points[0].size, 0.0)
  for point in points {
    for axis, along in point { center[axis] += along / F64(points.size) }
  }

  center
}

fn squared_distance(a: [F64], b: [F64]) -> F64 {
  math.sum_of_pairs(a, b, (x, y) => (x - y) * (x - y))
}

data Numbered { variety: Size, block: Size, amount: F64 }

fn linked_to_first(plots: [Numbered], variety_count: Size, block_count: Size) -> List<Bool> {
  var varieties = List.filled_by(variety_count, variety => variety == 0)
  var blocks = List.filled(block_count, false), has_spread = true
  while has_spread {
    has_spread = false
    for plot in plots {
      if varieties[plot.variety] != blocks[plot.block] {
        (varieties[plot.variety], blocks[plot.block], has_spread) = (true, true, true)
      }
    }
  }

  varieties
}

// The model treats varieties and blocks alike. Whichever there are more of are the groups, so that
// equations are solved only for the fewer.
fn estimate(plots: [Numbered], variety_count: Size, block_count: Size) -> (List<Estimate>, F64) {
  is_by_variety = variety_count >= block_count
  var groups = List.filled(max(variety_count, block_count), List<Member>())
  for Numbered { variety, block, amount } in plots {
    (group, unknown) = if is_by_variety { (variety, block) } else { (block, variety) }
    groups[group].push(Member { unknown, amount })
  }

  count = min(variety_count, block_count)
  (equations, totals) = equations_within(groups, count)
  solved = equations.solve(totals)
  levels = groups.map(group => mean(group.map(it => it.amount - solved[it.unknown])))
  squared_residuals = math.sum_of_pairs(groups, levels, (group, level) => {
    group.sum(it => (it.amount - solved[it.unknown] - level).powi(2))
  })

  block_mean = mean(if is_by_variety { solved } else { levels })

  // Each unknown has a point, and a group's is the center of its members'.
  points = List.filled_by(
    count,
    unknown => equations.whiten(List.filled_by(count, at => if at == unknown { 1.0 } else { 0.0 })),
  )

  estimates = List.filled_by(variety_count, variety => if is_by_variety {
    Estimate {
      fitted: levels[variety] + block_mean,
      own: 1.0 / F64(groups[variety].size),
      point: center_of(groups[variety].map(it => points[it.unknown])),
    }
  } else {
    Estimate { fitted: solved[variety] + block_mean, own: 0.0, point: points[variety] }
  })

  (estimates, squared_residuals)
}

data Member { unknown: Size, amount: F64 }

// The normal equations that are left once each group's own mean is taken out.
fn equations_within(groups: [List<Member>], count: Size) -> (Cholesky, List<F64>) {
  var matrix = List.filled(count, List.filled(count, 0.0)), totals = List.filled(count, 0.0)
  for group in groups {
    (shares, center) = (shares_of(group, count), mean(group.map(it => it.amount)))
    for Member { unknown, amount } in group {
      totals[unknown] += amount - center
      edit row = matrix[unknown]
      row[unknown] += 1.0
      for other, share in shares { row[other] -= share }
    }
  }

  // They fix only the differences between the unknowns. This holds the first at 0.
  matrix[0][0] += 1.0
  (Cholesky(matrix), totals)
}

// What part of a group belongs to each unknown.
fn shares_of(group: [Member], count: Size) -> List<F64> {
  var shares = List.filled(count, 0.0)
  for member in group { shares[member.unknown] += 1.0 / F64(group.size) }
  shares
}

fn mean(amounts: [F64]) -> F64 { amounts.sum() / F64(amounts.size) }
