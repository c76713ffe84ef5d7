// Watches one actuator for signs that it has changed, since the estimates no longer fit its work.
//
// The estimator forgets only while there are such signs. If it forgot all the time, noise would
// walk the estimates in every direction that the request doesn't reveal, and a sound vehicle that
// hovered for some minutes would end up with suspects.

// About the last 20 observations that could show a change count.
const smoothing = 0.05

// No surprise counts for more standard deviations than this, so it takes several to raise an alarm.
const max_deviations = 3.0

// Noise alone passes each of these about once in 100,000 observations.
const max_mean = 0.7
const max_mean_square = 2.5

// The mean shows a small, steady error, and the mean square shows one that swings with the request.
pub type Misfit { mean: F64, mean_square: F64 }

pub fn Misfit.new() -> Misfit { Misfit { mean: 0.0, mean_square: 1.0 } }

// What one observation says about one actuator, summed over the axes.
pub type Evidence { overlap: F64, power: F64 }

pub fn Evidence.new() -> Evidence { Evidence { overlap: 0.0, power: 0.0 } }

// Takes what the actuator would deliver on an axis at full strength, and how far that axis was from
// its prediction. Both are in standard deviations.
pub fn Evidence.add(edit self, contribution: F64, surprise: F64) {
  @overlap += contribution * surprise
  @power += contribution * contribution
}

// An observation counts only as far as the actuator's work stands out from the noise. Otherwise its
// rests would calm the alarm, and each failure to deliver would pass for a glitch.
pub fn Misfit.record(edit self, evidence: Evidence) {
  if evidence.power == 0.0 { return }
  deviations = (evidence.overlap / evidence.power.sqrt()).clamp(-max_deviations, max_deviations)
  rate = smoothing * min(evidence.power, 1.0)
  @mean += rate * (deviations - @mean)
  @mean_square += rate * (deviations * deviations - @mean_square)
}

pub fn Misfit.is_alarming(self) -> Bool { @mean.abs() > max_mean or @mean_square > max_mean_square }
