// How far an actuator's command can move in a step, and how its output follows.

import ./rig { Actuator }

// The commands that an actuator may be given, which are all those from `low` to `high`.
pub data Reach { low: F64, high: F64 }

// The reach of an actuator that takes no time to move.
pub fn limits(actuator: Actuator) -> Reach { Reach { low: actuator.low, high: actuator.high } }

// Says that a command can move from `from` to `to` in that time, as far as floats can tell.
pub spec fn keeps_to_rates(actuator: Actuator, from: F64, to: F64, seconds: F64) -> Bool {
  neutral = actuator.neutral
  crosses = from < neutral < to or to < neutral < from
  time_left = if crosses and actuator.slow_down_rate is some(rate) {
    max(seconds - (neutral - from).abs() / rate, 0.0)
  } else {
    seconds
  }

  slows_in_time = if actuator.slow_down_rate is some(rate) {
    (if from < neutral { min(to, neutral) <= from + rate * seconds })
      and (if from > neutral { max(to, neutral) >= from - rate * seconds })
  }

  speeds_up_in_time = if actuator.speed_up_rate is some(rate) {
    min(from, neutral) - rate * time_left <= to <= max(from, neutral) + rate * time_left
  }

  slows_in_time and speeds_up_in_time
}

// Returns every command within the limits that the actuator can get to in that time.
pub fn reach(actuator: Actuator, from: F64, seconds: F64) -> Reach {
  proved require actuator.has_valid_limits() and actuator.has_valid_timing()
  proved require actuator.low <= from <= actuator.high and 0.0 < seconds <= 1e30
  claim actuator.low <= result.low <= from <= result.high <= actuator.high
  claim every to: F64 {
    (result.low <= to <= result.high)
      == (actuator.low <= to <= actuator.high and keeps_to_rates(actuator, from, to, seconds))
  }

  // However it passes neutral, it never jumps by more than its faster rate allows. The prover
  // can't bound the rounding over rates of every size.
  tested claim if actuator.speed_up_rate is some(up) and actuator.slow_down_rate is some(down) {
    jump = max(up, down) * seconds
    rounding = 1e-14 * (jump + from.abs()) + 1e-200
    result.high - from <= jump + rounding and from - result.low <= jump + rounding
  }

  (low, high) = (lowest(actuator, from, seconds), highest(actuator, from, seconds))
  Reach {
    low: if low > actuator.low { low } else { actuator.low },
    high: if high < actuator.high { high } else { actuator.high },
  }
}

// Returns the lowest command that the rates allow, which may be infinite.
fn lowest(actuator: Actuator, from: F64, seconds: F64) -> F64 {
  var time_left = seconds
  if from > actuator.neutral and actuator.slow_down_rate is some(rate) {
    slowed = from - rate * seconds
    if slowed > actuator.neutral { return slowed }
    time_left = time_after(actuator.neutral - from, rate, seconds)
  }

  rate = actuator.speed_up_rate else return -F64.infinity()
  min(from, actuator.neutral) - rate * time_left
}

// The same for the highest.
fn highest(actuator: Actuator, from: F64, seconds: F64) -> F64 {
  var time_left = seconds
  if from < actuator.neutral and actuator.slow_down_rate is some(rate) {
    slowed = from + rate * seconds
    if slowed < actuator.neutral { return slowed }
    time_left = time_after(actuator.neutral - from, rate, seconds)
  }

  rate = actuator.speed_up_rate else return F64.infinity()
  max(from, actuator.neutral) + rate * time_left
}

// The time that's left after a move that fits in the step. Rounding can make it seem not to.
fn time_after(change: F64, rate: F64, seconds: F64) -> F64 {
  max(seconds - change.abs() / rate, 0.0)
}

// Returns the output after it has followed the command for that long.
pub fn follow(output: F64, command: F64, lag: F64, seconds: F64) -> F64 {
  claim if lag == 0.0 { identical(result, command) }
  claim if output <= command { output <= result <= command }
  claim if command <= output { command <= result <= output }

  if lag == 0.0 { return command }

  // It's measured from the end that it'll be nearer to, so that rounding doesn't swamp the gap.
  moved = if seconds < lag {
    output - (-seconds / lag).expm1() * (command - output)
  } else {
    command - (-seconds / lag).exp() * (command - output)
  }

  // No input is known to round past either end, but that isn't proved, and one may be a limit.
  if min(output, command) <= moved <= max(output, command) { moved } else { command }
}
