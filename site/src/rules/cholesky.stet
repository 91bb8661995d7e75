// Solves linear equations whose matrix is symmetric and positive definite.

// `lower` is the triangle that gives the matrix when it's multiplied by its own transpose.
pub type Cholesky { lower: List<List<F64>> }

pub fn Cholesky.new(matrix: [List<F64>]) -> Cholesky {
  var found = Cholesky { lower: [] }
  for index, row in matrix {
    var next = found.whiten(row[..index])
    next.push((row[index] - next.sum(it => it * it)).sqrt())
    found.lower.push(next)
  }

  found
}

// Solves with the triangle alone. The answer's squared length is the vector times the matrix's
// inverse times the vector.
pub fn Cholesky.whiten(self, vector: [F64]) -> List<F64> {
  var found = List<F64>()
  for index, row in @lower {
    var rest = vector[index]
    for earlier, known in found { rest -= row[earlier] * known }
    found.push(rest / row[index])
  }

  found
}

pub fn Cholesky.solve(self, totals: [F64]) -> List<F64> {
  var found = @whiten(totals)
  for index, row in reverse @lower {
    found[index] /= row[index]
    for earlier in 0..index { found[earlier] -= row[earlier] * found[index] }
  }

  found
}
