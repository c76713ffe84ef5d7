// Solves a prioritized least-squares problem in which some variables are held still, and the rest
// have no bounds. ./search calls this to find out which variables belong at their bounds.
//
// The tiers are reduced in order. A tier's equations lose whatever the tiers above have already
// decided, and are then rotated into two kinds: those that the free variables can meet exactly,
// which join an orthonormal basis, and those that no free variable affects. What's left unmet in
// the second kind pulls on the held variables.

import math

// A number this small, relative to those that it came from, is taken for rounding error. Priorities
// are strict, so without this an effect such as cos(90°), which is 6e-17 in floats, would make an
// actuator drop its real work to help a higher axis.
pub const resolution = 1e-11

// The same for the goal of an equation that can be met. It's finer, since that goal is divided by a
// coefficient that may be as small as `resolution`, and the tiers below have to live with the
// result.
const pivot_resolution = 1e-14

// A chain of faint coefficients can multiply a goal until it overflows. A step this long is stopped
// by a bound almost at once, so little but its sign matters.
const max_goal = 1e120

// Asks that the dot product of the coefficients and the variables be `goal`. If that's what is
// left after a subtraction, `deducted` is the size of what was taken away, which sets its rounding.
pub data Equation { coefficients: List<F64>, goal: F64, deducted: F64 = 0.0 }

// Equations of equal priority, whose squared errors are added up.
pub type Tier = List<Equation>

// Says that each equation has a coefficient for each of `count` variables.
pub spec fn has_width(tier: [Equation], count: Int) -> Bool {
  every equation in tier { equation.coefficients.size == count }
}

// Says that moving a held variable in the direction of `force` helps `tier`, and costs the tiers
// above nothing. The sum of the variables' squares counts as one more tier, after the last.
pub data Pull { variable: Int, tier: Size, force: F64 }

pub data Step {
  // What to add to each variable to reach the best point. It's 0 for those that are held.
  change: List<F64>,
  // The pulls at that point, at most one for each held variable.
  pulls: List<Pull>,
}

// An equation on the change of the variables, with its coefficients split by whether they may move.
// The scales are the sizes of the numbers that it came from, which bound its rounding error.
type Row { free: List<F64>, held: List<F64>, goal: F64, scale: F64, goal_scale: F64 }

spec fn Row.has_shape(self, free: Int, held: Int) -> Bool {
  @free.size == free and @held.size == held
}

spec fn have_shape(rows: [Row], free: Int, held: Int) -> Bool {
  every row in rows { row.has_shape(free, held) }
}

pub fn largest_magnitude(values: [F64]) -> F64 {
  var largest = 0.0
  for value in values {
    if value.abs() > largest { largest = value.abs() }
  }

  largest
}

fn without_dust(value: F64, scale: F64) -> F64 {
  if value.abs() < resolution * scale { 0.0 } else { value }
}

fn add_scaled(edit values: [F64], factor: F64, others: [F64]) {
  require values.size == others.size

  for i in 0..values.size { values[i] += factor * others[i] }
}

fn rotate(edit xs: [F64], edit ys: [F64], cos: F64, sin: F64) {
  require xs.size == ys.size

  for i in 0..xs.size {
    (xs[i], ys[i]) = (cos * xs[i] + sin * ys[i], cos * ys[i] - sin * xs[i])
  }
}

fn Row.drop_dust(edit self) {
  claim @has_shape(old @free.size, old @held.size)

  for edit value in @free { value = without_dust(value, @scale) }
  for edit value in @held { value = without_dust(value, @scale) }
}

// Subtracts the part of this row that the basis has already decided.
fn Row.reduce(edit self, basis: [Row]) {
  proved require have_shape(basis, @free.size, @held.size)
  claim @has_shape(old @free.size, old @held.size)

  for row in basis {
    overlap = math.dot(@free, row.free)
    if overlap == 0.0 { continue }
    add_scaled(edit @free, -overlap, row.free)
    add_scaled(edit @held, -overlap, row.held)
    @goal -= overlap * row.goal
    @goal_scale = max(@goal_scale, @scale * row.goal.abs())
  }
}

fn Row.normalize(edit self) {
  claim @has_shape(old @free.size, old @held.size)

  factor = 1.0 / math.dot(@free, @free).sqrt()
  for edit value in @free { value *= factor }
  for edit value in @held { value *= factor }
  @goal = (factor * @goal).clamp(-max_goal, max_goal)
}

// Zeroes a free column of `other` by a Givens rotation, which keeps the sum of squared errors.
fn Row.eliminate(edit self, edit other: Row, column: Int) {
  proved require other.has_shape(@free.size, @held.size) and 0 <= column < @free.size
  claim other.has_shape(@free.size, @held.size)
  claim @has_shape(old @free.size, old @held.size)

  if other.free[column] == 0.0 { return }
  length = @free[column].hypot(other.free[column])
  (cos, sin) = (@free[column] / length, other.free[column] / length)
  rotate(edit @free, edit other.free, cos, sin)
  rotate(edit @held, edit other.held, cos, sin)
  (@goal, other.goal) = (cos * @goal + sin * other.goal, cos * other.goal - sin * @goal)
  (@scale, other.scale) = rotated_scales(@scale, other.scale, cos, sin)
  (@goal_scale, other.goal_scale) = rotated_scales(@goal_scale, other.goal_scale, cos, sin)
  other.drop_dust()
}

fn rotated_scales(x: F64, y: F64, cos: F64, sin: F64) -> (F64, F64) {
  (max(cos.abs() * x, sin.abs() * y), max(cos.abs() * y, sin.abs() * x))
}

// Returns the row and column of the largest free coefficient, unless they're all 0.
fn find_pivot(rows: [Row]) -> (Int, Int)? {
  claim if result is some((at, column)) { 0 <= at < rows.size and 0 <= column < rows[at].free.size }

  var pivot: (Int, Int)? = none, largest = 0.0
  for at, row in rows {
    for column, value in row.free {
      if value.abs() > largest { (pivot, largest) = ((at, column), value.abs()) }
    }
  }

  pivot
}

// Adds what the free variables can meet of a tier to the basis, and returns the rest.
fn absorb(edit basis: List<Row>, take rows: List<Row>, free: Size, held: Size) -> List<Row> {
  proved require have_shape(basis, free, held) and have_shape(rows, free, held)
  claim have_shape(basis, free, held) and have_shape(result, free, held)

  for edit row in rows {
    row.reduce(basis)
    row.drop_dust()
  }

  above = basis.size
  var decided = List<Row>()
  while find_pivot(rows) is some((at, column)) {
    invariant have_shape(basis, free, held) and have_shape(rows, free, held)
    decreases rows.size

    var pivot = rows.swap_remove(at)
    for edit row in rows { pivot.eliminate(edit row, column) }

    if pivot.goal.abs() < pivot_resolution * pivot.goal_scale { pivot.goal = 0.0 }

    // Rounding and dropped dust leave a trace of the tiers above in the coefficients, but not in
    // the goal. So that's removed from them alone, before this tier's earlier pivots are.
    var direction = copy pivot
    direction.reduce(basis[..above])
    direction.goal = pivot.goal
    direction.reduce(basis[above..])

    // If that was all there was, its direction is noise, and following it would undo those tiers.
    // It then stays as it was, since subtracting its peers would change the tier's squared error.
    if largest_magnitude(direction.free) < resolution * direction.scale {
      decided.push(pivot)
    } else {
      direction.normalize()
      basis.push(direction)
    }
  }

  rows.append(decided)
  for edit row in rows { row.goal = without_dust(row.goal, row.goal_scale) }

  rows
}

// How fast the squared error of rows that can't be met falls as a held variable rises.
fn force_of_errors(unmet: [Row], column: Int) -> F64 {
  proved require every row in unmet { 0 <= column < row.held.size }

  var force = 0.0, scale = 0.0
  for row in unmet {
    if row.held[column] == 0.0 or row.goal == 0.0 { continue }
    force += row.held[column] * row.goal
    scale += row.scale * row.goal.abs() + row.held[column].abs() * row.goal_scale
  }

  without_dust(force, scale)
}

// Finds the step from `point` that leaves the least squared error in each tier in turn, and then
// the least sum of the variables' squares.
pub fn best_step(tiers: [Tier], point: [F64], is_held: [Bool]) -> Step {
  require point.size == is_held.size
  proved require every tier in tiers { has_width(tier, point.size) }
  claim result.change.size == point.size
  claim every pull in result.pulls { 0 <= pull.variable < point.size }

  variables = List.filled_by(point.size, i => i)
  free = variables.filter(i => not is_held[i])
  held = variables.filter(i => is_held[i])
  size = largest_magnitude(point)

  var basis = List<Row>(), unmet = List<List<Row>>()
  for tier in tiers {
    // Every row, met or not, splits its columns in the same way.
    invariant have_shape(basis, free.size, held.size)
    invariant every left in unmet { have_shape(left, free.size, held.size) }

    rows = tier.map(equation => {
      scale = largest_magnitude(equation.coefficients)
      Row {
        free: free.map(i => equation.coefficients[i]),
        held: held.map(i => equation.coefficients[i]),
        goal: equation.goal - math.dot(equation.coefficients, point),
        scale,
        goal_scale: equation.goal.abs() + equation.deducted + scale * size,
      }
    })

    unmet.push(absorb(edit basis, rows, free.size, held.size))
  }

  // The smallest free values that meet the basis are a sum of its rows. The same sum over the held
  // columns is where each held variable would have to be to do its fair share.
  start = free.map(i => point[i])
  var best = List.filled(free.size, 0.0), fair = List.filled(held.size, 0.0)
  for row in basis {
    amount = row.goal + math.dot(row.free, start)
    add_scaled(edit best, amount, row.free)
    add_scaled(edit fair, amount, row.held)
  }

  reach = max(size, largest_magnitude(best))
  var change = List.filled(point.size, 0.0)
  for column, i in free { change[i] = without_dust(best[column] - point[i], reach) }

  var pulls = List<Pull>()
  for column, variable in held {
    for tier in 0..=unmet.size {
      force = if tier < unmet.size {
        force_of_errors(unmet[tier], column)
      } else {
        without_dust(fair[column] - point[variable], reach)
      }

      if force != 0.0 {
        pulls.push(Pull { variable, tier, force })
        break
      }
    }
  }

  Step { change, pulls }
}
