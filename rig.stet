// What the caller sets up: the axes, the actuators and how to learn about them.

import math

// The estimator multiplies up to four of the caller's numbers together, and a float ends near
// 1e308.
pub const max_magnitude = 1e30

// A travel this long is taken to stand for "no limit". Travel sets the scale of an actuator's
// effort, so beside such a one the others would count for nothing.
const travel_cap = 1e9

// An estimate never quite reaches 0. If it did, the actuator would never be used again, and so
// could never show that the estimate was wrong.
pub const min_strength = 0.001

// An estimate may pass 1, so that an effect that was understated isn't credited to other actuators.
pub const max_strength = 2.0

// A direction to control, such as a vehicle's yaw or the flow into a room.
pub data Axis {
  // When a request can't be met, axes with a lower number give way first.
  priority: Int,
  // The standard deviation of a measurement's error, in the axis's own unit. Include disturbances
  // that the actuators don't explain, such as a current or a draft.
  noise: F64,
  // Axes of equal priority share a shortfall so as to minimize the sum of (weight * unmet)².
  weight: F64 = 1.0,
}

// An actuator delivers `effect[axis] * strength * (command - neutral)` on each axis. `low` and
// `high` are its real limits, and each has to be less than 1e9 from `neutral`.
pub data Actuator {
  effect: List<F64>,
  low: F64,
  high: F64,
  neutral: F64 = 0.0,
  // How fast a step may move the command away from neutral, and toward it, in command units per
  // second. A rate is above 0 and at most 1e30, and one that's left out restricts nothing.
  speed_up_rate: F64? = none,
  slow_down_rate: F64? = none,
  // The time constant with which the output follows the command, in seconds from 0 to 1e30.
  lag: F64 = 0.0,
}

pub spec fn Actuator.has_valid_limits(self) -> Bool {
  -1e30 <= @low <= @neutral <= @high <= 1e30 and max(@high - @neutral, @neutral - @low) < 1e9
}

pub spec fn Actuator.has_valid_timing(self) -> Bool {
  (if @speed_up_rate is some(rate) { 0.0 < rate <= 1e30 })
    and (if @slow_down_rate is some(rate) { 0.0 < rate <= 1e30 })
    and 0.0 <= @lag <= 1e30
}

// The farthest that a command can be from neutral.
pub fn Actuator.travel(self) -> F64 {
  claim if @has_valid_limits() {
    (result == @high - @neutral or result == @neutral - @low)
      and result >= @high - @neutral
      and result >= @neutral - @low
  }

  max(@high - @neutral, @neutral - @low)
}

pub data Learning {
  // How far a strength is taken to change in one observation at full effort, while the measurements
  // don't fit. It's a standard deviation from 0 to 0.2. More finds a failure sooner, and less gives
  // steadier estimates.
  drift: F64 = 0.05,
  // An actuator is suspected once its estimate is below this, which is from 0 to 1.
  suspect_below: F64 = 0.5,
  // Whether to shift work back and forth among actuators that seem weak, to find out which is.
  probing: Bool = true,
}

// Each number is a position in the list of axes or of actuators.
pub type SetupError =
  | bad_noise(Int)
  | bad_weight(Int)
  | wrong_effect_count(Int)
  | bad_effect(Int)
  | bad_limits(Int)
  | bad_rate(Int)
  | bad_lag(Int)
  | bad_drift
  | bad_suspect_below

SetupError is Shown {
  fn text(self) -> Text {
    match self {
      :bad_noise(at) => "axis {at} needs a noise from 0 to 1e30"
      :bad_weight(at) => "axis {at} needs a weight above 0, up to 1e30"
      :wrong_effect_count(at) => "actuator {at} needs one effect for each axis"
      :bad_effect(at) => "actuator {at} needs effects from -1e30 to 1e30"
      :bad_limits(at) =>
        "actuator {at} needs its real limits: low <= neutral <= high, each under 1e9 from neutral"
      :bad_rate(at) => "actuator {at} needs each rate to be left out, or above 0, up to 1e30"
      :bad_lag(at) => "actuator {at} needs a lag from 0 to 1e30"
      :bad_drift => "drift has to be from 0 to 0.2"
      :bad_suspect_below => "suspect_below has to be from 0 to 1"
    }
  }
}

// This is false for NaN and the infinities too.
pub fn is_in_range(value: F64) -> Bool { -max_magnitude <= value <= max_magnitude }

fn is_valid_rate(rate: F64?) -> Bool {
  given = rate else return true
  0.0 < given <= max_magnitude
}

pub type Rig { pub readonly axes: List<Axis>, pub readonly actuators: List<Actuator> }
  claim is_valid(@axes, @actuators)

pub spec fn is_valid(axes: [Axis], actuators: [Actuator]) -> Bool {
  (every axis in axes { 0.0 <= axis.noise <= 1e30 and 0.0 < axis.weight <= 1e30 })
    and every actuator in actuators {
      actuator.has_valid_limits()
        and actuator.has_valid_timing()
        and are_axis_values(actuator.effect, axes.size)
    }
}

// Says that there's a value for each axis, and that none is too large or NaN.
pub spec fn are_axis_values(values: [F64], axis_count: Int) -> Bool {
  values.size == axis_count and every value in values { -1e30 <= value <= 1e30 }
}

pub fn Rig.new(axes: [Axis], actuators: [Actuator]) -> Rig fails SetupError {
  claim succeeds == is_valid(axes, actuators)
  claim if succeeds {
    identical(result.axes, axes) and identical(result.actuators, actuators)
  }

  for at, axis in axes {
    if not (0.0 <= axis.noise <= max_magnitude) { fail :bad_noise(at) }
    if not (0.0 < axis.weight <= max_magnitude) { fail :bad_weight(at) }
  }

  for at, actuator in actuators {
    Actuator { effect, low, high, neutral, speed_up_rate, slow_down_rate, lag } = actuator
    if effect.size != axes.size { fail :wrong_effect_count(at) }
    if not effect.all(is_in_range) { fail :bad_effect(at) }
    if not (-max_magnitude <= low <= neutral <= high <= max_magnitude) { fail :bad_limits(at) }
    if actuator.travel() >= travel_cap { fail :bad_limits(at) }
    if not (is_valid_rate(speed_up_rate) and is_valid_rate(slow_down_rate)) { fail :bad_rate(at) }
    if not (0.0 <= lag <= max_magnitude) { fail :bad_lag(at) }
  }

  Rig { axes, actuators }
}

// Says that there's one command for each actuator, and that it keeps to the actuator's limits.
pub spec fn Rig.are_within_limits(self, commands: [F64]) -> Bool {
  commands.size == @actuators.size
    and every i, actuator in @actuators { actuator.low <= commands[i] <= actuator.high }
}

// The most that an actuator can deliver on an axis, as it was described.
spec fn Rig.influence(self, actuator: Int, axis: Int) -> F64 {
  @actuators[actuator].effect[axis].abs() * @actuators[actuator].travel()
}

// Says that the actuator has the greatest influence on the axis, and is the first that has.
spec fn Rig.is_strongest(self, actuator: Int, axis: Int) -> Bool {
  (every other in 0..@actuators.size { @influence(other, axis) <= @influence(actuator, axis) })
    and every earlier in 0..actuator { @influence(earlier, axis) < @influence(actuator, axis) }
}

// The effect that commands are chosen by. It's 0 for a stray one, which is under 1e-6 of the
// strongest actuator's, both as an effect and as an influence.
pub spec fn Rig.counted_effect(self, actuator: Int, axis: Int) -> F64 {
  require 0 <= actuator < @actuators.size, 0 <= axis < @axes.size

  one = @actuators[actuator]
  is_stray = any i, other in @actuators {
    one.effect[axis].abs() < 1e-6 * other.effect[axis].abs()
      and @influence(actuator, axis) < 1e-6 * other.effect[axis].abs() * other.travel()
      and @is_strongest(i, axis)
  }

  if is_stray { 0.0 } else { one.effect[axis] }
}

// The same rig, with the effects that are listed for each axis.
pub spec fn Rig.with_effects(self, by_axis: [List<F64>]) -> Rig {
  actuators = range_list(0, @actuators.size).map(i => {
    Actuator { ..@actuators[i], effect: by_axis.map(effects => effects[i]) }
  })

  Rig { axes: @axes, actuators }
}

// Returns what each actuator would deliver on an axis at full strength.
pub fn Rig.contributions(self, axis: Int, commands: [F64]) -> List<F64> {
  require 0 <= axis < @axes.size, commands.size == @actuators.size
  claim result.size == commands.size and every i, actuator in @actuators {
    identical(result[i], actuator.effect[axis] * (commands[i] - actuator.neutral))
  }

  List.filled_by(commands.size, i => {
    @actuators[i].effect[axis] * (commands[i] - @actuators[i].neutral)
  })
}

// Returns what the commands would deliver on each axis.
pub fn Rig.predict(self, commands: [F64], strengths: [F64]) -> List<F64> {
  require commands.size == @actuators.size, strengths.size == @actuators.size
  claim result.size == @axes.size
  claim every axis, value in result {
    identical(value, math.dot(@contributions(axis, commands), strengths))
  }

  List.filled_by(@axes.size, axis => math.dot(@contributions(axis, commands), strengths))
}
