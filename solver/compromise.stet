// Shares out the error among equations that can't all be met, by least squares.

import ./rough { Rough }

// An equation as a blend of a tier's pivots, which are the equations that could be met on their
// own. Overshooting pivot k by 1 adds `shares[k]` to it, and `goal` is what it lacks while they're
// all met exactly.
pub data Blend { shares: List<Rough>, goal: Rough }

// What it still lacks once the pivots are overshot.
pub fn Blend.error(self, overshoots: [Rough]) -> Rough {
  require @shares.size <= overshoots.size

  var error = @goal
  for k, share in @shares { error = error.minus(share.times(overshoots[k])) }

  error.cleaned()
}

fn rotated(x: Rough, y: Rough, cos: F64, sin: F64) -> (Rough, Rough) {
  (x.times(Rough(cos)).plus(y.times(Rough(sin))), y.times(Rough(cos)).minus(x.times(Rough(sin))))
}

// Returns how far to overshoot each pivot, for the least sum of squared errors in the pivots and
// the others together. Pivot k has a share of each earlier one.
pub fn overshoots(pivots: [Blend], others: [Blend]) -> List<Rough> {
  proved require every k, pivot in pivots { pivot.shares.size == k }
  proved require every other in others { other.shares.size == pivots.size }
  claim result.size == pivots.size

  var goals = pivots.map(_ => Rough(0.0))
  if others.all(other => other.goal.value == 0.0) { return goals }

  // Givens rotations fold the others into the pivots' triangle, and keep the sum of squared errors.
  var triangle = pivots.map(pivot => pivot.shares.map(share => share.value) + [1.0])
  for other in others {
    var shares = other.shares.map(share => share.value), goal = other.goal
    for k in reverse 0..pivots.size {
      if shares[k] == 0.0 { continue }
      edit row = triangle[k]
      length = row[k].hypot(shares[k])
      (cos, sin) = (row[k] / length, shares[k] / length)
      for j in 0..=k {
        (row[j], shares[j]) = (cos * row[j] + sin * shares[j], cos * shares[j] - sin * row[j])
      }

      (goals[k], goal) = rotated(goals[k], goal, cos, sin)
    }
  }

  for k, row in triangle {
    for j in 0..k { goals[k] = goals[k].minus(goals[j].times(Rough(row[j]))) }
    goals[k] = goals[k].over(Rough(row[k]))
  }

  goals
}
