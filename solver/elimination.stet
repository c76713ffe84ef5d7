// Reduces tiers of equations in order, by Gaussian elimination.
//
// A tier's equations lose whatever the tiers above have already decided, and then fall into two
// kinds: pivots, which the free variables could meet exactly and which join a basis, and blends of
// those. What's left unmet in the second kind is a force on the pinned variables.
//
// Weights decide how the error is shared, but not whether a coefficient cancels. That's why these
// equations aren't rotated, which would stir a trace of each light one into the heavy ones.

import math
import ./compromise { Blend }
import ./rough { Rough, Roughs }
import ./vectors { add_scaled, largest_magnitude }

// An equation on the change of the variables, with the free ones' coefficients first. `blend` has
// its goal, and how much of each of its own tier's pivots has been subtracted from it.
pub type Row { coefficients: Roughs, blend: Blend }

pub fn Row.new(take coefficients: List<F64>, goal: Rough) -> Row {
  Row { coefficients: Roughs(coefficients), blend: Blend { shares: [], goal } }
}

// An equation that the move has to meet. Its largest free coefficient is in `column`, where every
// later pivot has 0.
pub type Pivot { coefficients: Roughs, goal: Rough, column: Size }

pub spec fn is_basis(pivots: [Pivot], width: Int) -> Bool {
  every pivot in pivots {
    pivot.coefficients.values.size == width and pivot.column < width
  }
}

pub spec fn have_shape(rows: [Row], width: Int, shares: Int) -> Bool {
  every row in rows {
    row.coefficients.values.size == width and row.blend.shares.size == shares
  }
}

// Subtracts the part of this row that the pivot decides, and returns how much of the pivot that is.
fn Row.eliminate(edit self, pivot: Pivot) -> Rough {
  proved require pivot.column < pivot.coefficients.values.size == @coefficients.values.size
  claim @coefficients.values.size == old @coefficients.values.size
  claim @blend.shares.size == old @blend.shares.size

  share = @coefficients.eliminate(pivot.coefficients, pivot.column)
  @blend.goal = @blend.goal.minus(share.times(pivot.goal))
  share
}

// Returns the row and column of the largest free coefficient, unless they're all 0.
fn find_pivot(rows: [Row], free: Size) -> (Int, Int)? {
  proved require every row in rows { free <= row.coefficients.values.size }
  claim if result is some((at, column)) { 0 <= at < rows.size and 0 <= column < free }

  var pivot: (Int, Int)? = none, largest = 0.0
  for at, row in rows {
    for column, value in row.coefficients.values[..free] {
      if value.abs() > largest { (pivot, largest) = ((at, column), value.abs()) }
    }
  }

  pivot
}

// Moves the goal by its part of the tier's error, and makes the coefficient in `column` 1.
fn Pivot.settle(edit self, overshoot: Rough) {
  proved require @column < @coefficients.values.size
  claim @coefficients.values.size == old @coefficients.values.size and @column == old @column

  goal = @goal.plus(overshoot).cleaned_for_pivot()
  size = @coefficients.values[@column]
  @coefficients.divide(size)
  @goal = goal.over(Rough(size))
}

// How fast the squared error of rows that can't be met falls as each variable rises.
fn force_of_errors(take rows: List<Row>, overshoots: [Rough], width: Size) -> List<F64> {
  proved require have_shape(rows, width, overshoots.size)
  claim result.size == width

  // The heaviest go first, so that where they cancel, a light one's force is still seen.
  errors = rows.map(row => row.blend.error(overshoots))
  order = List
    .filled_by(rows.size, at => at)
    .filter(at => errors[at].value != 0.0)
    .sorted_by(at => {
      -errors[at].value.abs() * largest_magnitude(rows[at].coefficients.values)
    })

  var forces = Roughs(List.filled(width, 0.0))
  for at in order { forces.add(errors[at], rows[at].coefficients) }

  forces.values
}

// Adds what the free variables can meet of a tier to the basis, and returns the force of the rest
// on each variable.
pub fn absorb(edit basis: List<Pivot>, take rows: List<Row>, free: Size, width: Size) -> List<F64> {
  proved require free <= width and is_basis(basis, width) and have_shape(rows, width, 0)
  claim is_basis(basis, width) and result.size == width

  for edit row in rows {
    for pivot in basis { _ = row.eliminate(pivot) }
  }

  above = basis.size
  var blends = List<Blend>()
  while find_pivot(rows, free) is some((at, column)) {
    invariant is_basis(basis, width) and have_shape(rows, width, blends.size)
    invariant basis.size == above + blends.size
    invariant every k, blend in blends { blend.shares.size == k }
    decreases rows.size

    Row { coefficients, blend } = rows.swap_remove(at)
    pivot = Pivot { coefficients, goal: blend.goal, column }
    for edit row in rows {
      share = row.eliminate(pivot)
      row.blend.shares.push(share)
    }

    basis.push(pivot)
    blends.push(blend)
  }

  for edit row in rows { row.blend.goal = row.blend.goal.cleaned() }
  overshoots = compromise.overshoots(blends, rows.map(row => row.blend))
  for k, overshoot in overshoots { basis[above + k].settle(overshoot) }

  force_of_errors(rows, overshoots, width)
}

// Returns the smallest free values that meet the basis, whose goals are measured from `start`.
pub fn smallest_solution(basis: [Pivot], start: [F64]) -> List<F64> {
  proved require every pivot in basis { start.size <= pivot.coefficients.values.size }
  claim result.size == start.size

  // They're a sum of the pivots, once those are orthonormal. The last goes first, so that each
  // keeps its 1 and has a length of at least that.
  var best = List.filled(start.size, 0.0), done = List<(List<F64>, F64)>()
  for pivot in reverse basis {
    var direction = copy pivot.coefficients.values[..start.size]
    var amount = pivot.goal.value + math.dot(direction, start)
    for (other, other_amount) in done {
      overlap = math.dot(direction, other)
      if overlap == 0.0 { continue }
      add_scaled(edit direction, -overlap, other)
      amount -= overlap * other_amount
    }

    factor = 1.0 / math.dot(direction, direction).sqrt()
    for edit value in direction { value *= factor }
    add_scaled(edit best, factor * amount, direction)
    done.push((direction, factor * amount))
  }

  best
}

// Returns what's left of a force on each variable, once the basis has passed the free ones' forces
// on to the pinned.
pub fn passed_on(basis: [Pivot], take forces: List<F64>) -> List<F64> {
  proved require is_basis(basis, forces.size)
  claim result.size == old forces.size

  var left = Roughs(forces)
  for pivot in basis { _ = left.eliminate(pivot.coefficients, pivot.column) }

  left.values
}
