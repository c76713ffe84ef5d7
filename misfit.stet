// Watches one axis for signs that the machine has changed, since the estimates no longer fit it.
//
// The estimator forgets only while there are such signs. If it forgot all the time, noise would
// walk the estimates in every direction that the request doesn't reveal, and a sound vehicle that
// hovered for some minutes would end up with suspects.

// About the last 20 observations count.
const smoothing = 0.05

// No surprise counts for more standard deviations than this, so it takes several to raise an alarm.
const max_deviations = 3.0

// Noise alone passes each of these about once in 100,000 observations.
const max_mean = 0.7
const max_mean_square = 2.5

// The mean shows a small, steady error, and the mean square shows one that swings with the request.
pub type Misfit { mean: F64, mean_square: F64 }

pub fn Misfit.new() -> Misfit { Misfit { mean: 0.0, mean_square: 1.0 } }

// Takes how far a measurement was from its prediction, in standard deviations.
pub fn Misfit.record(edit self, deviations: F64) {
  counted = deviations.clamp(-max_deviations, max_deviations)
  @mean += smoothing * (counted - @mean)
  @mean_square += smoothing * (counted * counted - @mean_square)
}

pub fn Misfit.is_alarming(self) -> Bool { @mean.abs() > max_mean or @mean_square > max_mean_square }
