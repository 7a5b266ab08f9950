// Solves for missing samples that suit the sound on both sides of them.

import math
import ./predictor { Predictor }

// The equations were too close to singular for floating point to solve.
pub data Unsolvable {}

// The share that's added to the diagonal, to keep rounding from making a pivot negative.
const ridge = 1e-12

// Whether each hole comes after the last, in a sound of `size` samples.
pub fn are_rising(holes: [Size], size: Size) -> Bool {
  holes.is_sorted() and holes.all(hole => hole < size)
}

// Sets the samples at `holes`, which are in rising order, to the values that give the least squared
// prediction error. Silence is assumed outside `sound`. After a failure the holes hold zeros.
pub fn interpolate(edit sound: [F64], holes: [Size], predictor: Predictor) fails Unsolvable {
  require are_rising(holes, sound.size)

  order = predictor.order()
  coupling = couplings(predictor)
  for hole in holes { sound[hole] = 0.0 }

  // Each hole has one equation, whose right side is the pull of the known samples near it.
  var values = holes.map(hole => {
    (start, end) = (max(hole - order, 0), min(hole + order + 1, sound.size))
    -dot(sound[start..end], coupling[order + start - hole..order + end - hole])
  })

  solve(factor(holes, coupling[order..]), edit values)
  for i, hole in holes { sound[hole] = values[i] }
}

// Returns how strongly two samples are tied together, for each distance from -order to order.
fn couplings(predictor: Predictor) -> List<F64> {
  weights = predictor.weights
  List.filled_by(2 * predictor.order() + 1, i => {
    distance = (i - predictor.order()).abs()
    dot(weights[distance..], weights[..weights.size - distance])
  })
}

// A row of a lower triangular matrix, from column `first` up to its diagonal. The columns before
// that are zero, since holes that are further apart than the order aren't tied together.
type Row { first: Size, entries: List<F64>, diagonal: F64 }

// Whether each row reaches its diagonal.
spec fn are_shaped(rows: [Row]) -> Bool {
  every i in 0..rows.size { rows[i].first + rows[i].entries.size == i }
}

// Returns the Cholesky factor of the matrix that ties each hole to the others.
fn factor(holes: [Size], coupling: [F64]) -> List<Row> fails Unsolvable {
  require holes.is_sorted(), coupling.size > 0
  claim if succeeds { result.size == holes.size and are_shaped(result) }

  var rows = List<Row>(), first = 0
  for i, hole in holes {
    invariant rows.size == i and 0 <= first <= i and are_shaped(rows)
    invariant every row in rows { row.first <= first }

    while hole - holes[first] >= coupling.size {
      invariant 0 <= first <= i and every row in rows { row.first <= first }

      first += 1
    }

    var entries = List.filled(i - first, 0.0)
    for j in first..i {
      above = rows[j]
      shared = dot(entries[..j - first], above.entries[first - above.first..])
      entries[j - first] = (coupling[hole - holes[j]] - shared) / above.diagonal
    }

    pivot = coupling[0] * (1.0 + ridge) - dot(entries, entries)
    if not (pivot > 0.0) { fail Unsolvable {} }
    rows.push(Row { first, entries, diagonal: pivot.sqrt() })
  }

  rows
}

// Replaces the right sides of the equations with their solution.
fn solve(rows: [Row], edit values: [F64]) {
  require rows.size == values.size
  proved require are_shaped(rows)

  for i, row in rows {
    values[i] = (values[i] - dot(row.entries, values[row.first..i])) / row.diagonal
  }

  for i, row in reverse rows {
    value = values[i] / row.diagonal
    values[i] = value
    for k, entry in row.entries { values[row.first + k] -= entry * value }
  }
}

simd fn dot(a: [F64], b: [F64]) -> F64 {
  require a.size == b.size

  math.dot(a, b)
}
