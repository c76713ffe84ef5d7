// What the solver is asked to meet.

// Asks that the dot product of the coefficients and the variables be `goal`. If that's what is
// left after a subtraction, `deducted` is the size of what was taken away, which sets its rounding.
pub data Equation { coefficients: List<F64>, goal: F64, deducted: F64 = 0.0 }

// Equations of equal priority, whose squared errors are added up.
pub type Tier = List<Equation>

// Says that each equation has a coefficient for each of `count` variables.
pub spec fn has_width(tier: [Equation], count: Int) -> Bool {
  every equation in tier { equation.coefficients.size == count }
}
