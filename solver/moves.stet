// Solves a prioritized least-squares problem in which some variables are pinned, and the rest have
// no bounds. ./search calls this to find out which variables belong at their bounds.

import math
import ./elimination { Pivot, Row, have_shape, is_basis }
import ./equations { Equation, Tier, has_width }
import ./rough { Rough }
import ./vectors { largest_magnitude }

// Says that moving a pinned variable in the direction of `force` helps `tier`, and costs the tiers
// above nothing. The sum of the variables' squares counts as one more tier, after the last.
pub data Pull { variable: Int, tier: Size, force: F64 }

pub data Move {
  // What to add to each variable to get to the best point. It's 0 for those that are pinned.
  change: List<F64>,
  // The pulls at that point, at most one for each pinned variable.
  pulls: List<Pull>,
}

// Finds the move from `point` that leaves the least squared error in each tier in turn, and then
// the least sum of the variables' squares.
pub fn best_move(tiers: [Tier], point: [F64], is_pinned: [Bool]) -> Move {
  require point.size == is_pinned.size
  proved require every tier in tiers { has_width(tier, point.size) }
  claim result.change.size == point.size
  claim every pull in result.pulls { 0 <= pull.variable < point.size }

  // The rows and the forces have a column for each variable, with the free ones first.
  variables = List.filled_by(point.size, i => i)
  free = variables.filter(i => not is_pinned[i])
  pinned = variables.filter(i => is_pinned[i])
  columns = free + pinned
  size = largest_magnitude(point)

  var basis = List<Pivot>(), forces = List<List<F64>>()
  for tier in tiers {
    rows = rows_for(tier, columns, point, size)
    forces.push(elimination.absorb(edit basis, rows, free.size, columns.size))
  }

  best = elimination.smallest_solution(basis, free.map(i => point[i]))
  extent = max(size, largest_magnitude(best))
  forces.push(force_of_squares(basis, best + pinned.map(i => point[i]), extent))
  Move { change: change_to(best, free, point, extent), pulls: pulls_on(pinned, free.size, forces) }
}

// Restates a tier as equations on the change from `point`, whose largest magnitude is `size`.
fn rows_for(tier: Tier, columns: [Int], point: [F64], size: F64) -> List<Row> {
  proved require has_width(tier, point.size) and every i in columns { 0 <= i < point.size }
  claim have_shape(result, columns.size, 0)

  tier.map(Equation { coefficients, goal, deducted } => {
    scale = largest_magnitude(coefficients)
    left = Rough {
      value: goal - math.dot(coefficients, point),
      scale: goal.abs() + deducted + scale * size,
    }

    // Priorities are strict, so a negligible effect would otherwise make an actuator drop its real
    // work to help a higher axis.
    Row(columns.map(i => Rough { value: coefficients[i], scale }.cleaned().value), left)
  })
}

// The sum of squares is the last tier, and pulls each variable from its value toward 0.
fn force_of_squares(basis: [Pivot], take values: List<F64>, extent: F64) -> List<F64> {
  proved require is_basis(basis, values.size)
  claim result.size == old values.size

  for edit value in values { value = -value }
  var forces = elimination.passed_on(basis, values)
  for edit force in forces {
    force = Rough { value: force, scale: extent }.cleaned().value
  }

  forces
}

// Returns what takes the free variables from `point` to their best values.
fn change_to(best: [F64], free: [Int], point: [F64], extent: F64) -> List<F64> {
  proved require best.size == free.size and every i in free { 0 <= i < point.size }
  claim result.size == point.size

  var change = List.filled(point.size, 0.0)
  for column, i in free {
    change[i] = Rough { value: best[column] - point[i], scale: extent }.cleaned().value
  }

  change
}

// Each pinned variable is pulled by the highest tier that has a force on it.
fn pulls_on(pinned: [Int], first_column: Size, forces: [List<F64>]) -> List<Pull> {
  proved require every list in forces { list.size == first_column + pinned.size }
  claim every pull in result { pinned.has(pull.variable) }

  var pulls = List<Pull>()
  for at, variable in pinned {
    column = first_column + at
    tier = forces.find_where(list => list[column] != 0.0) else continue
    pulls.push(Pull { variable, tier, force: forces[tier][column] })
  }

  pulls
}
