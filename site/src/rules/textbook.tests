// Least squares as a textbook does it, apart from the page's rules: a column for each variety and
// for each block but the first, and the inverse of the whole matrix. Only t is the page's own.
import ./student { Level }

pub data Point { variety: Text, block: Text, amount: F64 }

pub data Textbook {
  varieties: List<Text>,
  block_count: Int,
  effects: List<F64>,
  inverse: List<List<F64>>,
  squared_residuals: F64,
  freedom: Int,
}

// The matrix has no inverse just if some varieties aren't linked.
pub fn regress(points: [Point]) -> Textbook? {
  if points.is_empty() { return none }
  varieties = distinct(points.map(point => point.variety))
  blocks = distinct(points.map(point => point.block))
  design = points.map(
    point => varieties.map(it => flag(it == point.variety))
      + blocks[1..].map(it => flag(it == point.block))
  )

  size = design[0].size
  inverse = try inverse_of(
    List.filled_by(size, a => List.filled_by(size, b => design.sum(row => row[a] * row[b])))
  )

  amounts = points.map(point => point.amount)
  totals = List.filled_by(size, a => dot(design.map(row => row[a]), amounts))
  effects = inverse.map(row => dot(row, totals))
  residuals = List.filled_by(points.size, at => amounts[at] - dot(design[at], effects))
  Textbook {
    varieties,
    block_count: blocks.size,
    effects,
    inverse,
    squared_residuals: dot(residuals, residuals),
    freedom: points.size - size,
  }
}

pub fn Textbook.adjusted(self, variety: Str) -> F64? {
  @effects[try @varieties.find(variety)] + @effects[@varieties.size..].sum() / F64(@block_count)
}

pub fn Textbook.pair_variance(self, one: Str, other: Str) -> F64 {
  (some(a), some(b)) = (@varieties.find(one), @varieties.find(other)) else panic("both were fitted")
  @inverse[a][a] + @inverse[b][b] - 2.0 * @inverse[a][b]
}

pub fn Textbook.pairs(self) -> List<(Text, Text)> {
  @varieties.flat_map(one => @varieties.filter(it => it < one).map(other => (one, other)))
}

pub fn Textbook.t(self, level: Level) -> F64? {
  if @freedom == 0 or @varieties.size == 1 { none } else { student.two_sided_t(level, @freedom) }
}

fn Textbook.error_mean_square(self) -> F64 { @squared_residuals / F64(@freedom) }

pub fn Textbook.cv(self, points: [Point]) -> F64 {
  100.0 * @error_mean_square().sqrt() * F64(points.size) / points.sum(point => point.amount)
}

fn Textbook.margin(self, one: Str, other: Str, t: F64) -> F64 {
  t * (@error_mean_square() * @pair_variance(one, other)).sqrt()
}

pub fn Textbook.lsd(self, t: F64) -> F64 {
  (@pairs().sum(((a, b)) => @margin(a, b, t).powi(2)) / F64(@pairs().size)).sqrt()
}

pub fn Textbook.mark(self, variety: Str, t: F64) -> Text {
  own = @adjusted(variety) else return ""
  for other in @varieties {
    theirs = @adjusted(other) else panic("it was fitted")
    is_first = @varieties.all(it => @adjusted(it) is some(amount) and amount - theirs <= 2e-6)
    if is_first and (other == variety or theirs - own <= @margin(variety, other, t)) {
      return "yes"
    }
  }

  "no"
}

fn distinct(names: [Text]) -> List<Text> { Map.of(names, name => (name, true)).keys().sorted() }

fn flag(is_set: Bool) -> F64 {
  if is_set { 1.0 } else { 0.0 }
}

fn dot(a: [F64], b: [F64]) -> F64 { List.filled_by(a.size, at => a[at] * b[at]).sum() }

// By Gauss and Jordan.
fn inverse_of(matrix: [List<F64>]) -> List<List<F64>>? {
  size = matrix.size
  var rows = List.filled_by(size, a => matrix[a] + List.filled_by(size, b => flag(a == b)))
  for at in 0..size {
    if rows[at][at].abs() < 1e-9 { return none }
    pivot = rows[at].map(it => it / rows[at][at])
    rows =
      rows.map(row => List.filled_by(2 * size, column => row[column] - row[at] * pivot[column]))
    rows[at] = pivot
  }

  rows.map(row => List.filled_by(size, column => row[size + column]))
}
