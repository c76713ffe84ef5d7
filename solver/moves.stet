// Solves a prioritized least-squares problem in which some variables are pinned, and the rest
// have no bounds. ./search calls this to find out which variables belong at their bounds.
//
// The tiers are reduced in order, by Gaussian elimination. A tier's equations lose whatever the
// tiers above have already decided, and then fall into two kinds: pivots, which the free variables
// could meet exactly and which join a basis, and blends of those. What's left unmet in the second
// kind pulls on the pinned variables.
//
// Weights decide how the error is shared, but not whether a coefficient cancels. That's why these
// equations aren't rotated, which would stir a trace of each light one into the heavy ones.

import math
import ./compromise { Blend }
import ./rough { Rough, Roughs }

// Asks that the dot product of the coefficients and the variables be `goal`. If that's what is
// left after a subtraction, `deducted` is the size of what was taken away, which sets its rounding.
pub data Equation { coefficients: List<F64>, goal: F64, deducted: F64 = 0.0 }

// Equations of equal priority, whose squared errors are added up.
pub type Tier = List<Equation>

// Says that each equation has a coefficient for each of `count` variables.
pub spec fn has_width(tier: [Equation], count: Int) -> Bool {
  every equation in tier { equation.coefficients.size == count }
}

// Says that moving a pinned variable in the direction of `force` helps `tier`, and costs the tiers
// above nothing. The sum of the variables' squares counts as one more tier, after the last.
pub data Pull { variable: Int, tier: Size, force: F64 }

pub data Move {
  // What to add to each variable to get to the best point. It's 0 for those that are pinned.
  change: List<F64>,
  // The pulls at that point, at most one for each pinned variable.
  pulls: List<Pull>,
}

// An equation on the change of the variables, with the free ones' coefficients first. `blend` has
// its goal, and how much of each of its own tier's pivots has been subtracted from it.
type Row { coefficients: Roughs, blend: Blend }

// An equation that the move has to meet. Its largest free coefficient is in `column`, where every
// later pivot has 0.
type Pivot { coefficients: Roughs, goal: Rough, column: Size }

spec fn is_basis(pivots: [Pivot], width: Int) -> Bool {
  every pivot in pivots {
    pivot.coefficients.values.size == width and pivot.column < width
  }
}

spec fn have_shape(rows: [Row], width: Int, shares: Int) -> Bool {
  every row in rows {
    row.coefficients.values.size == width and row.blend.shares.size == shares
  }
}

pub fn largest_magnitude(values: [F64]) -> F64 {
  var largest = 0.0
  for value in values {
    if value.abs() > largest { largest = value.abs() }
  }

  largest
}

fn add_scaled(edit values: [F64], factor: F64, others: [F64]) {
  require values.size == others.size

  for i in 0..values.size { values[i] += factor * others[i] }
}

// Subtracts the part of this row that the pivot decides, and returns how much of the pivot that is.
fn Row.eliminate(edit self, pivot: Pivot) -> Rough {
  proved require pivot.column < pivot.coefficients.values.size == @coefficients.values.size
  claim @coefficients.values.size == old @coefficients.values.size
  claim @blend.shares.size == old @blend.shares.size

  share = @coefficients.eliminate(pivot.coefficients, pivot.column)
  @blend.goal = @blend.goal.minus(share.times(pivot.goal))
  share
}

// Returns the row and column of the largest free coefficient, unless they're all 0.
fn find_pivot(rows: [Row], free: Size) -> (Int, Int)? {
  proved require every row in rows { free <= row.coefficients.values.size }
  claim if result is some((at, column)) { 0 <= at < rows.size and 0 <= column < free }

  var pivot: (Int, Int)? = none, largest = 0.0
  for at, row in rows {
    for column, value in row.coefficients.values[..free] {
      if value.abs() > largest { (pivot, largest) = ((at, column), value.abs()) }
    }
  }

  pivot
}

// Moves the goal by its part of the tier's error, and makes the coefficient in `column` 1.
fn Pivot.settle(edit self, overshoot: Rough) {
  proved require @column < @coefficients.values.size
  claim @coefficients.values.size == old @coefficients.values.size and @column == old @column

  goal = @goal.plus(overshoot).cleaned_for_pivot()
  size = @coefficients.values[@column]
  @coefficients.divide(size)
  @goal = goal.over(Rough(size))
}

// How fast the squared error of rows that can't be met falls as each variable rises.
fn force_of_errors(take rows: List<Row>, overshoots: [Rough], width: Size) -> List<F64> {
  proved require have_shape(rows, width, overshoots.size)
  claim result.size == width

  // The heaviest go first, so that where they cancel, a light one's force is still seen.
  errors = rows.map(row => row.blend.error(overshoots))
  order = List
    .filled_by(rows.size, at => at)
    .filter(at => errors[at].value != 0.0)
    .sorted_by(at => {
      -errors[at].value.abs() * largest_magnitude(rows[at].coefficients.values)
    })

  var forces = Roughs(List.filled(width, 0.0))
  for at in order { forces.add(errors[at], rows[at].coefficients) }

  forces.values
}

// Adds what the free variables can meet of a tier to the basis, and returns the force of the rest
// on each variable.
fn absorb(edit basis: List<Pivot>, take rows: List<Row>, free: Size, width: Size) -> List<F64> {
  proved require free <= width and is_basis(basis, width) and have_shape(rows, width, 0)
  claim is_basis(basis, width) and result.size == width

  for edit row in rows {
    for pivot in basis { _ = row.eliminate(pivot) }
  }

  above = basis.size
  var blends = List<Blend>()
  while find_pivot(rows, free) is some((at, column)) {
    invariant is_basis(basis, width) and have_shape(rows, width, blends.size)
    invariant basis.size == above + blends.size
    invariant every k, blend in blends { blend.shares.size == k }
    decreases rows.size

    Row { coefficients, blend } = rows.swap_remove(at)
    pivot = Pivot { coefficients, goal: blend.goal, column }
    for edit row in rows {
      share = row.eliminate(pivot)
      row.blend.shares.push(share)
    }

    basis.push(pivot)
    blends.push(blend)
  }

  for edit row in rows { row.blend.goal = row.blend.goal.cleaned() }
  overshoots = compromise.overshoots(blends, rows.map(row => row.blend))
  for k, overshoot in overshoots { basis[above + k].settle(overshoot) }

  force_of_errors(rows, overshoots, width)
}

// Returns the smallest free values that meet the basis, whose goals are measured from `start`.
fn smallest_solution(basis: [Pivot], start: [F64]) -> List<F64> {
  proved require every pivot in basis { start.size <= pivot.coefficients.values.size }
  claim result.size == start.size

  // They're a sum of the pivots, once those are orthonormal. The last goes first, so that each
  // keeps its 1 and has a length of at least that.
  var best = List.filled(start.size, 0.0), done = List<(List<F64>, F64)>()
  for pivot in reverse basis {
    var direction = copy pivot.coefficients.values[..start.size]
    var amount = pivot.goal.value + math.dot(direction, start)
    for (other, other_amount) in done {
      overlap = math.dot(direction, other)
      if overlap == 0.0 { continue }
      add_scaled(edit direction, -overlap, other)
      amount -= overlap * other_amount
    }

    factor = 1.0 / math.dot(direction, direction).sqrt()
    for edit value in direction { value *= factor }
    add_scaled(edit best, factor * amount, direction)
    done.push((direction, factor * amount))
  }

  best
}

// Finds the move from `point` that leaves the least squared error in each tier in turn, and then
// the least sum of the variables' squares.
pub fn best_move(tiers: [Tier], point: [F64], is_pinned: [Bool]) -> Move {
  require point.size == is_pinned.size
  proved require every tier in tiers { has_width(tier, point.size) }
  claim result.change.size == point.size
  claim every pull in result.pulls { 0 <= pull.variable < point.size }

  variables = List.filled_by(point.size, i => i)
  free = variables.filter(i => not is_pinned[i])
  pinned = variables.filter(i => is_pinned[i])
  order = free + pinned
  size = largest_magnitude(point)

  var basis = List<Pivot>(), forces = List<List<F64>>()
  for tier in tiers {
    invariant is_basis(basis, order.size)
    invariant every list in forces { list.size == order.size }

    rows = tier.map(Equation { coefficients, goal, deducted } => {
      scale = largest_magnitude(coefficients)
      left = Rough {
        value: goal - math.dot(coefficients, point),
        scale: goal.abs() + deducted + scale * size,
      }

      // Priorities are strict, so a negligible effect would otherwise make an actuator drop its
      // real work to help a higher axis.
      Row {
        coefficients: Roughs(
          order.map(i => Rough { value: coefficients[i], scale }.cleaned().value)
        ),
        blend: Blend { shares: [], goal: left },
      }
    })

    forces.push(absorb(edit basis, rows, free.size, order.size))
  }

  best = smallest_solution(basis, free.map(i => point[i]))
  extent = max(size, largest_magnitude(best))
  var change = List.filled(point.size, 0.0)
  for column, i in free {
    change[i] = Rough { value: best[column] - point[i], scale: extent }.cleaned().value
  }

  // Each variable is pulled toward 0, and the basis passes the free ones' pulls on to the pinned.
  var relief = Roughs((best + pinned.map(i => point[i])).map(value => -value))
  for pivot in basis { _ = relief.eliminate(pivot.coefficients, pivot.column) }
  forces.push(relief.values.map(value => Rough { value, scale: extent }.cleaned().value))

  var pulls = List<Pull>()
  for at, variable in pinned {
    column = free.size + at
    tier = forces.find_where(list => list[column] != 0.0) else continue
    pulls.push(Pull { variable, tier, force: forces[tier][column] })
  }

  Move { change, pulls }
}
