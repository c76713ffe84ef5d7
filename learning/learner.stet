// Learns the actuators' strengths from observations, and lists those that seem to have failed.
//
// `Learner.learn` has the stages of one observation. The arithmetic is in ./estimator, and ./misfit
// says when an estimate has gone stale.

import ../rig { Actuator, Learning, Rig }
import ./estimator { Estimator, Surprise, initial_uncertainty }
import ./misfit { Evidence, Misfit }
import ./probing

// An output only ever nears neutral, so it's taken to be there within this fraction of its travel.
const at_rest = 1e-4

// An actuator that seems to have failed. `uncertainty` is the standard deviation of `strength`.
pub data Suspect { actuator: Int, strength: F64, uncertainty: F64 }

pub type Learner {
  pub readonly settings: Learning,
  estimator: Estimator,
  misfits: List<Misfit>,
  // This only sets the phase of the probing, so it may wrap.
  observations: Int = 0,
}
  claim @misfits.size == @estimator.strengths.size

pub fn Learner.new(count: Size, settings: Learning) -> Learner {
  Learner { settings, estimator: Estimator.new(count), misfits: List.filled(count, Misfit.new()) }
}

pub fn Learner.strengths(self) -> [F64] { @estimator.strengths }

// Starts an actuator's estimate over at the given strength.
pub fn Learner.reset(edit self, actuator: Int, strength: F64) {
  require 0 <= actuator < @strengths().size, not strength.is_nan()

  @estimator.reset(actuator, strength)
}

// The factor by which probing changes an actuator's unit of effort for now.
pub fn Learner.lean(self, actuator: Int) -> F64 {
  require 0 <= actuator < @strengths().size
  claim 0.5 <= result <= 1.5

  if not @settings.probing { return 1.0 }
  probing.lean(actuator, @estimator.loss(actuator), @estimator.uncertainty(actuator), @observations)
}

pub spec fn Learner.is_suspected(self, actuator: Int, failed: [Bool]) -> Bool {
  @strengths()[actuator] < @settings.suspect_below and not failed[actuator]
}

// Lists the actuators that seem to have failed, in order, apart from those that are marked.
pub fn Learner.suspects(self, failed: [Bool]) -> List<Suspect> {
  require failed.size == @strengths().size
  claim every suspect in result {
    0 <= suspect.actuator < failed.size
      and identical(suspect.strength, @strengths()[suspect.actuator])
  }

  claim every at in 1..result.size { result[at - 1].actuator < result[at].actuator }
  claim every i in 0..failed.size {
    result.any(suspect => suspect.actuator == i) == @is_suspected(i, failed)
  }

  var suspects = List<Suspect>()
  for actuator, strength in @strengths() {
    invariant every suspect in suspects {
      0 <= suspect.actuator < actuator
        and identical(suspect.strength, @strengths()[suspect.actuator])
        and @is_suspected(suspect.actuator, failed)
    }

    if strength < @settings.suspect_below and not failed[actuator] {
      suspects.push(Suspect { actuator, strength, uncertainty: @estimator.uncertainty(actuator) })
    }
  }

  suspects
}

// Says that if an actuator has become a suspect since `before`, each suspect that the commands
// leave unused is as uncertain as a new actuator.
pub spec fn Learner.doubts_idle_suspects(
  self,
  before: Learner,
  rig: Rig,
  failed: [Bool],
  commands: [F64],
) -> Bool {
  if any i in 0..commands.size {
    @is_suspected(i, failed) and not before.is_suspected(i, failed)
  } {
    every i, actuator in rig.actuators {
      if @is_suspected(i, failed) and commands[i] == actuator.neutral {
        @estimator.is_fully_uncertain(i)
      }
    }
  }
}

// Says that a marked actuator with a lag may still be delivering more than the axis's noise.
pub spec fn Learner.is_running_down_on(
  self,
  axis: Int,
  rig: Rig,
  failed: [Bool],
  outputs: [F64],
) -> Bool {
  any i, actuator in rig.actuators {
    offset = outputs[i] - actuator.neutral
    failed[i]
      and actuator.lag > 0.0
      and offset.abs() > 1e-4 * actuator.travel()
      and (actuator.effect[axis] * offset * @strengths()[i]).abs() > rig.axes[axis].noise
  }
}

// Returns the measurements from the end of a step that can be learned from. Nobody can tell whether
// a marked actuator coasts or stops dead, so there's none for an axis on which that would show.
pub fn Learner.usable_readings(
  self,
  rig: Rig,
  failed: [Bool],
  outputs: [F64],
  measured: [F64],
) -> List<F64?> {
  require rig.actuators.size == @strengths().size == failed.size == outputs.size
  require measured.size == rig.axes.size
  claim result.size == measured.size and every at, value in measured {
    is_unclear = @is_running_down_on(at, rig, failed, outputs)
    identical(result[at], if is_unclear { none } else { some(value) })
  }

  var readings: List<F64?> = measured.map(value => some(value))
  for i, actuator in rig.actuators {
    if not (failed[i] and is_running_down(actuator, outputs[i])) { continue }
    for at, axis in rig.axes {
      delivered = actuator.effect[at] * (outputs[i] - actuator.neutral) * @strengths()[i]
      if delivered.abs() > axis.noise { readings[at] = none }
    }
  }

  readings
}

// Says that an actuator that's told to stop may not have yet.
fn is_running_down(actuator: Actuator, output: F64) -> Bool {
  actuator.lag > 0.0 and (output - actuator.neutral).abs() > at_rest * actuator.travel()
}

// Learns from each axis that has a reading. The marks and the commands say which actuators are in
// use, and the outputs say what they deliver.
pub fn Learner.learn(
  edit self,
  rig: Rig,
  failed: [Bool],
  commands: [F64],
  outputs: [F64],
  readings: [F64?],
) {
  require rig.actuators.size == @strengths().size == failed.size == commands.size == outputs.size
  require readings.size == rig.axes.size
  claim @strengths().size == failed.size and identical(@settings, old @settings)
  claim @doubts_idle_suspects(old self, rig, failed, commands)
  claim every i, actuator in rig.actuators {
    if commands[i] == actuator.neutral or failed[i] {
      identical(@strengths()[i], (old self).strengths()[i])
    }
  }

  is_used = List.filled_by(commands.size, i => {
    not failed[i] and commands[i] != rig.actuators[i].neutral
  })

  before = copy @strengths()
  @forget_stale(rig, is_used, outputs, readings)
  evidence = @update_estimates(rig, is_used, outputs, readings)
  @record_misfits(is_used, evidence)
  @reconsider_suspects(failed, is_used, before)
  @observations = @observations +% 1
}

// Forgets some of what's known of each actuator in use whose estimate no longer fits.
fn Learner.forget_stale(edit self, rig: Rig, is_used: [Bool], outputs: [F64], readings: [F64?]) {
  require rig.actuators.size == @strengths().size == is_used.size == outputs.size
  require readings.size == rig.axes.size
  claim identical(@strengths(), (old self).strengths())

  // An alarm can't be calmed without a reading, so it would go on until all was forgotten.
  is_stale = List.filled_by(is_used.size, i => {
    is_used[i] and @misfits[i].is_alarming() and shows_in(readings, rig.actuators[i])
  })

  if is_stale.has(true) {
    @estimator.forget(staleness(rig, outputs, is_stale, @settings.drift))
  }
}

fn shows_in(readings: [F64?], actuator: Actuator) -> Bool {
  require readings.size == actuator.effect.size

  any at, reading in readings { reading is not none and actuator.effect[at] != 0.0 }
}

// The fraction to forget of what's known of each actuator. The harder one works, the likelier it is
// to be behind a misfit.
fn staleness(rig: Rig, outputs: [F64], is_stale: [Bool], drift: F64) -> List<F64> {
  require outputs.size == rig.actuators.size, is_stale.size == outputs.size
  claim result.size == outputs.size and every i, stale in is_stale { stale or result[i] == 0.0 }

  rate = (drift / initial_uncertainty).powi(2)
  List.filled_by(outputs.size, i => {
    if not is_stale[i] { return 0.0 }
    actuator = rig.actuators[i]
    rate * ((outputs[i] - actuator.neutral).abs() / actuator.travel())
  })
}

// Moves the estimates of the actuators in use toward each reading in turn. Returns what the
// readings say of how well each estimate fitted.
fn Learner.update_estimates(
  edit self,
  rig: Rig,
  is_used: [Bool],
  outputs: [F64],
  readings: [F64?],
) -> List<Evidence> {
  require rig.actuators.size == @strengths().size == is_used.size == outputs.size
  require readings.size == rig.axes.size
  claim result.size == is_used.size and @strengths().size == is_used.size
  claim every i, used in is_used {
    used or identical(@strengths()[i], (old self).strengths()[i])
  }

  var evidence = List.filled(is_used.size, Evidence.new())
  for at, axis in rig.axes {
    measured = readings[at] else continue
    contributions = rig.contributions(at, outputs)
    Surprise { amount, expected } =
      @estimator.update(contributions, measured, axis.noise, is_used) else continue
    for i, contribution in contributions {
      evidence[i].add(contribution / expected, amount / expected)
    }
  }

  evidence
}

fn Learner.record_misfits(edit self, is_used: [Bool], evidence: [Evidence]) {
  require @misfits.size == is_used.size == evidence.size

  for i, used in is_used {
    if used { @misfits[i].record(evidence[i]) }
  }
}

// Puts the idle suspects back in doubt, if there's a new suspect. They may only have taken the
// blame for it, and can't clear themselves until they run.
fn Learner.reconsider_suspects(
  edit self,
  failed: [Bool],
  is_used: [Bool],
  strengths_before: [F64],
) {
  require @strengths().size == failed.size == is_used.size == strengths_before.size
  claim identical(@strengths(), (old self).strengths())
  claim if any i, before in strengths_before {
    @is_suspected(i, failed) and not (before < @settings.suspect_below)
  } {
    every i, used in is_used {
      if @is_suspected(i, failed) and not used { @estimator.is_fully_uncertain(i) }
    }
  }

  suspects = @suspects(failed)
  if suspects.all(one => strengths_before[one.actuator] < @settings.suspect_below) { return }
  for at, Suspect { actuator, .. } in suspects {
    invariant every one in suspects[..at] {
      is_used[one.actuator] or @estimator.is_fully_uncertain(one.actuator)
    }

    if not is_used[actuator] { @estimator.doubt(actuator) }
  }
}
