// Varies how the work is shared, so that a loss of strength can be traced to its actuator.
//
// Two identical fans in one duct always get the same command. If one stops, no measurement can say
// which, and both estimates settle at a half. Leaning on each in turn tells them apart. That only
// uses the rig's redundancy, so it doesn't change what's predicted on any axis.

import math

// Its multiples have fractional parts that are well spread, so no two actuators sway together.
const golden_ratio = 1.618033988749895

// The slowest sway, in turns per observation. The fastest is twice that.
const base_frequency = 1.0 / 40.0

// Returns a factor near 1 for an actuator's unit of effort. It sways by the part of the actuator's
// lost strength that's still in doubt, so it's 1 for a sound actuator, and calms as the doubt
// clears.
pub fn lean(actuator: Int, loss: F64, uncertainty: F64, observations: Int) -> F64 {
  claim 0.5 <= result <= 1.5

  doubt = min(loss, uncertainty)
  frequency = base_frequency * (1.0 + (F64(actuator) * golden_ratio).floor_mod(1.0))
  turn = (frequency * F64(observations)).floor_mod(1.0)
  factor = 1.0 + doubt * (math.tau * turn).sin()

  // An uncertainty is from 0 to 0.2, but that's only tested. Any other mustn't upset the request.
  if 0.5 <= factor <= 1.5 { factor } else { 1.0 }
}
