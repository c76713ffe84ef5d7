// Estimates the actuators' strengths from measurements, with a Kalman filter.
//
// A plain Kalman filter would move an unused actuator's estimate, through its correlation with the
// others. This is Schmidt's variant, which allows for the doubt about an unused actuator but leaves
// its estimate alone.

import math
import ../rig { max_strength, min_strength }

// The standard deviation of a strength about which nothing has been learned.
pub const initial_uncertainty = 0.2
const initial_variance = initial_uncertainty * initial_uncertainty

// A measurement that's off by more standard deviations than this is trusted less, the wilder it is.
// So a sensor's glitch moves the estimates little, and a real failure gets through by persisting.
const outlier_deviations = 3.0

// The model is never taken to be closer than this fraction, even if the sensor has no noise. That
// keeps the covariance well clear of its own rounding error.
const model_error = 1e-4

// When an update is cut off at a limit, the other estimates still take their part of it, and are
// led astray. So a dead actuator's 0 has to be well inside the limits.
const min_mean = -0.1

pub type Estimator {
  pub readonly strengths: List<F64>,
  // The filter's own estimates, which `strengths` follows down to `min_strength`.
  means: List<F64>,
  // The highest that each estimate has been since it was reset, or 1 if that's higher.
  peaks: List<F64>,
  covariance: List<List<F64>>,
}
  claim every strength in @strengths { min_strength <= strength <= max_strength }
  claim @means.size == @strengths.size and @peaks.size == @strengths.size
  claim @covariance.size == @strengths.size
  claim every row in @covariance { row.size == @strengths.size }

pub fn Estimator.new(count: Size) -> Estimator {
  claim result.strengths.size == count and every strength in result.strengths { strength == 1.0 }

  Estimator {
    strengths: List.filled(count, 1.0),
    means: List.filled(count, 1.0),
    peaks: List.filled(count, 1.0),
    covariance: List.filled_by(count, i => {
      List.filled_by(count, j => if i == j { initial_variance } else { 0.0 })
    }),
  }
}

// The standard deviation of an actuator's estimate.
pub fn Estimator.uncertainty(self, actuator: Int) -> F64 {
  require 0 <= actuator < @strengths.size

  @covariance[actuator][actuator].sqrt()
}

// Says that the actuator is as uncertain as a new one.
pub spec fn Estimator.is_fully_uncertain(self, actuator: Int) -> Bool {
  @covariance[actuator][actuator] == 0.2 * 0.2
}

// How much strength an actuator seems to have lost. It may have been stronger than described.
pub fn Estimator.loss(self, actuator: Int) -> F64 {
  require 0 <= actuator < @strengths.size

  @peaks[actuator] - @strengths[actuator]
}

// Starts an actuator over at the given strength.
pub fn Estimator.reset(edit self, actuator: Int, strength: F64) {
  require 0 <= actuator < @strengths.size, not strength.is_nan()

  @strengths[actuator] = within_range(strength)
  @means[actuator] = strength
  @peaks[actuator] = max(@strengths[actuator], 1.0)
  @doubt(actuator)
}

// Leaves an actuator as uncertain as a new one, with the estimate that it has.
pub fn Estimator.doubt(edit self, actuator: Int) {
  require 0 <= actuator < @strengths.size
  claim identical(@strengths, old @strengths) and @is_fully_uncertain(actuator)
  claim every i in 0..@strengths.size {
    if (old self).is_fully_uncertain(i) { @is_fully_uncertain(i) }
  }

  for i in 0..@strengths.size {
    @covariance[i][actuator] = 0.0
    @covariance[actuator][i] = 0.0
  }

  @covariance[actuator][actuator] = initial_variance
}

// Forgets a fraction of what's known of each strength, by blending its covariance with the initial
// one. Adding variance, as is usual, would grow without bound where the requests reveal nothing.
pub fn Estimator.forget(edit self, fractions: [F64]) {
  require fractions.size == @strengths.size
  claim identical(@strengths, old @strengths)

  kept = fractions.map(fraction => (1.0 - fraction).sqrt())
  for i, fraction in fractions {
    edit row = @covariance[i]
    for j in 0..row.size { row[j] *= kept[i] * kept[j] }
    row[i] += fraction * initial_variance
  }
}

// How far a measurement was from its prediction, and the standard deviation that was expected.
pub data Surprise { amount: F64, expected: F64 }

// Learns from one axis, on which the actuators would have delivered `contributions` at full
// strength. Returns none if the measurement couldn't be used.
pub fn Estimator.update(
  edit self,
  contributions: [F64],
  measured: F64,
  noise: F64,
  is_used: [Bool],
) -> Surprise? {
  require contributions.size == @strengths.size, is_used.size == @strengths.size
  claim @strengths.size == old @strengths.size
  claim every i, used in is_used { used or identical(@strengths[i], old @strengths[i]) }

  surprise = measured - math.dot(contributions, @means)

  // Each strength's covariance with the prediction.
  links = @covariance.map(row => math.dot(row, contributions))
  expected_variance = math.dot(contributions, links)
    + noise * noise
    + model_error * model_error * math.dot(contributions, contributions)

  // Only an axis with no noise and next to no effort gets here, and dividing would lose every
  // digit.
  if expected_variance < F64.smallest_normal() { return none }
  variance = max(expected_variance, (surprise / outlier_deviations).powi(2))
  shifts = links.map(link => link / variance.sqrt())

  for i, used in is_used {
    // No input is known to give a NaN, but that isn't proved, and one would spoil every command.
    learned = @means[i] + shifts[i] * surprise / variance.sqrt()
    if used and not learned.is_nan() {
      @means[i] = learned.clamp(min_mean, max_strength)
      @strengths[i] = within_range(learned)
      @peaks[i] = max(@peaks[i], @strengths[i])
    }

    edit row = @covariance[i]
    for j in 0..row.size {
      if used or is_used[j] { row[j] -= shifts[i] * shifts[j] }
    }
  }

  Surprise { amount: surprise, expected: expected_variance.sqrt() }
}

fn within_range(strength: F64) -> F64 {
  require not strength.is_nan()
  claim min_strength <= result <= max_strength

  strength.clamp(min_strength, max_strength)
}
