// Drops the order among the highest tiers, where they can all be met.
//
// In strict order, a tier's rounding error is divided by its faintest coefficient before the next
// tier has a say, and two of those in a row can cost a lower tier everything. In one tier, the
// strongest coefficients go first, and rounding errors stay small.

import math
import ./equations { Equation, Tier, has_width }
import ./search { Bounds }
import ./vectors { largest_magnitude }

// A miss of more than this fraction of an equation's range is worth a second try.
const noticeable = 1e-8

// The second try has to come this close, since it may take its miss out of the highest tier.
const negligible = 1e-10

// Each variable is taken to range up to about 1.
fn is_met(tier: Tier, point: [F64], tolerance: F64) -> Bool {
  proved require has_width(tier, point.size)

  tier.all(Equation { coefficients, goal, deducted } => {
    range = math.sum_of(coefficients, value => value.abs()) + deducted
    (goal - math.dot(coefficients, point)).abs() <= tolerance * range
  })
}

// Weights only say how to share a shortfall, so each equation gets the same size instead.
fn merge(tiers: [Tier], width: Size) -> Tier {
  proved require every tier in tiers { has_width(tier, width) }
  claim has_width(result, width)

  var merged = Tier()
  for tier in tiers {
    for Equation { coefficients, goal, deducted } in tier {
      size = max(largest_magnitude(coefficients), deducted)
      merged.push(Equation {
        coefficients: coefficients.map(value => value / size),
        goal: goal / size,
        deducted: deducted / size,
      })
    }
  }

  merged
}

// Solves the same problem as `search.solve`. Each equation needs a coefficient that isn't 0.
pub fn solve(tiers: [Tier], bounds: [Bounds]) -> List<F64>? {
  proved require every tier in tiers { has_width(tier, bounds.size) }
  claim if result is some(values) { values.size == bounds.size }

  var point = try search.solve(tiers, bounds)
  for at, tier in tiers {
    if is_met(tier, point, noticeable) { continue }

    // The first search only asks whether the merged tier can be met. Usually it can't, so that's
    // kept quick, by leaving out the lower tiers and starting from the answer so far.
    highest = merge(tiers[..=at], bounds.size)
    if not is_met(highest, try search.solve_from([highest], bounds, point), negligible) { break }

    // Its answer ignores the lower tiers, so it takes a second search to serve those too.
    point = try search.solve([highest] + tiers[at + 1..], bounds)
  }

  point
}
