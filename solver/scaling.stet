// Rescales a tier so that the solver's squares and products neither underflow nor overflow,
// whatever units the equations are in. It only multiplies by weights and powers of 2.

import ./equations { Equation, Tier, has_width }
import ./vectors { largest_magnitude }

// An equation that's weighted, and in the caller's own units.
pub data Demand { coefficients: List<F64>, goal: F64, deducted: F64 = 0.0, weight: F64 = 1.0 }

// The widest gap that's left between two sizes, as a power of 2. It's about 1e90, so the smaller is
// lost in any sum with the larger, and yet a product of three such gaps fits in a float.
const max_gap = 300

fn exponent(value: F64) -> Int {
  claim -1100 <= result <= 1100

  value.frexp().1
}

// `size` is the exponent of the largest weighted coefficient, once `boost` has been added to it.
type Scale { size: Int, boost: Int }

// A goal that's far too large to meet pulls with a force of coefficient * goal, wherever the point
// is. So boosting the coefficients and shrinking the goal by as much brings them closer, with the
// same pull.
fn Scale.new(demand: Demand) -> Scale {
  largest = largest_magnitude(demand.coefficients)

  // `deducted` is rescaled along with the goal. It can be huge when the goal has canceled to almost
  // nothing, and would then overflow if only the goal set the boost.
  gap = exponent(max(demand.goal.abs() + demand.deducted, largest)) - exponent(largest)
  boost = max(gap - max_gap, 0) / 2
  Scale { size: exponent(demand.weight) + exponent(largest) + boost, boost }
}

// Returns equations whose largest coefficient is near 1, and that are best met where the demands
// are.
pub fn tier_for(take demands: List<Demand>, width: Size) -> Tier {
  proved require every demand in demands { demand.coefficients.size == width }
  claim has_width(result, width)

  // One that no variable affects has no bearing on the answer, and no size.
  demands.retain(demand => demand.coefficients.any(value => value != 0.0))
  scales = demands.map(demand => Scale.new(demand))
  largest = scales.max_by(scale => scale.size)?.size else return []

  var tier = Tier()
  for at, Demand { coefficients, goal, deducted, weight } in take demands {
    Scale { size, boost } = scales[at]
    (fraction, power) = weight.frexp()
    shift = power - min(largest, size + max_gap)
    tier.push(Equation {
      coefficients: coefficients.map(value => fraction * value.ldexp(shift + boost)),
      goal: fraction * goal.ldexp(shift - boost),
      deducted: fraction * deducted.ldexp(shift - boost),
    })
  }

  tier
}
