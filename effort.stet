// Turns a wanted force or flow on several axes into commands for many actuators, learns which have
// weakened, and shifts their share to the rest.
//
// Axes and actuators are known by their positions in the lists that Allocator.new was given.

pub module

// A control loop can't afford a panic. This covers every module that's imported below, too.
must not panic

import ./learning/estimator { initial_uncertainty }
import ./learning/learner { Learner }
import ./motion
import ./priorities
import ./rig { Rig, is_in_range, max_magnitude, max_strength }
import ./sharing { Role }

pub type Axis = rig.Axis
pub type Actuator = rig.Actuator
pub type Learning = rig.Learning
pub type SetupError = rig.SetupError
pub type Suspect = learner.Suspect

// Why a call was refused. Each number is the position of an axis or an actuator.
pub type Refusal =
  | wrong_axis_count
  | bad_value(Int)
  | wrong_command_count
  | bad_command(Int)
  | no_such_actuator(Int)
  | bad_strength
  | bad_seconds
  // The solver's arithmetic overflowed, or it ran out of moves. No input is known to do either.
  | unsolved

Refusal is Shown {
  fn text(self) -> Text {
    match self {
      :wrong_axis_count => "there has to be one value for each axis"
      :bad_value(at) => "axis {at} needs a value from -1e30 to 1e30"
      :wrong_command_count => "there has to be one command for each actuator"
      :bad_command(at) => "the command for actuator {at} is outside its limits"
      :no_such_actuator(at) => "there is no actuator {at}"
      :bad_strength => "a strength has to be from 0 to 2"
      :bad_seconds => "a step has to last more than 0 seconds, up to 1e30"
      :unsolved => "the solver found no answer"
    }
  }
}

pub data Allocation {
  // A command for each actuator.
  commands: List<F64>,
  // For each axis, what the commands should deliver at the estimated strengths.
  predicted: List<F64>,
  // For each axis, the request less the prediction. It includes rounding, so it's seldom exactly 0.
  unmet: List<F64>,
  suspects: List<Suspect>,
}

pub type Allocator {
  rig: Rig,
  learner: Learner,
  failed: List<Bool>,
  holds: List<F64?>,
  last_commands: List<F64>,
  outputs: List<F64>,
}
  claim @learner.strengths().size == @rig.actuators.size and @failed.size == @rig.actuators.size
  claim @holds.size == @rig.actuators.size and every i, actuator in @rig.actuators {
    if @holds[i] is some(command) { actuator.low <= command <= actuator.high }
  }
  claim @rig.are_within_limits(@last_commands) and @rig.are_within_limits(@outputs)
  claim every pub method {
    identical(@rig, old @rig) and identical(@learner.settings, old @learner.settings)
  }
  claim every pub method except [mark_failed, mark_working] { @failed == old @failed }
  claim every pub method except [hold, release] { identical(@holds, old @holds) }
  claim every pub method except [observe, observe_step, reset_strength] {
    identical(@learner, old @learner)
  }
  claim every pub method except [step, set_commands] {
    identical(@last_commands, old @last_commands) and identical(@outputs, old @outputs)
  }

pub fn Allocator.new(
  axes: [Axis],
  actuators: [Actuator],
  learning: Learning = Learning {},
) -> Allocator fails SetupError {
  claim succeeds
    == (rig.is_valid(axes, actuators)
      and 0.0 <= learning.drift <= 0.2
      and 0.0 <= learning.suspect_below <= 1.0)
  claim if succeeds {
    every strength in result.strengths() { strength == 1.0 }
  }

  claim if succeeds { identical(result.actuators(), actuators) }
  claim if succeeds {
    identical(result.rig.axes, axes) and identical(result.learner.settings, learning)
  }

  claim if succeeds {
    every i: Int { not result.is_failed(i) and result.held_at(i) is none }
  }

  claim if succeeds {
    every i, actuator in actuators { identical(result.last_commands()[i], actuator.neutral) }
  }

  claim if succeeds { identical(result.outputs(), result.last_commands()) }

  if not (0.0 <= learning.drift <= initial_uncertainty) { fail :bad_drift }
  if not (0.0 <= learning.suspect_below <= 1.0) { fail :bad_suspect_below }
  Allocator {
    rig: Rig.new(axes, actuators),
    learner: Learner.new(actuators.size, learning),
    failed: List.filled(actuators.size, false),
    holds: List.filled(actuators.size, none),
    last_commands: actuators.map(actuator => actuator.neutral),
    outputs: actuators.map(actuator => actuator.neutral),
  }
}

pub fn Allocator.actuators(self) -> [Actuator] { @rig.actuators }

// Each actuator's estimated strength, where 1 is the effect that it was described with.
pub fn Allocator.strengths(self) -> [F64] {
  claim result.size == @actuators().size
  claim every strength in result { 0.001 <= strength <= 2.0 }

  @learner.strengths()
}

// Each actuator's command in the latest step, or from `set_commands`. It starts at neutral.
pub fn Allocator.last_commands(self) -> [F64] {
  claim @are_within_limits(result)

  @last_commands
}

// The command that each actuator is really acting at, which lags behind its last command.
pub fn Allocator.outputs(self) -> [F64] {
  claim @are_within_limits(result)

  @outputs
}

// Says whether the actuator is marked as failed.
pub fn Allocator.is_failed(self, actuator: Int) -> Bool { @failed.get(actuator) == true }

// The command that the actuator is held at, if any, even while it's marked or still on its way.
pub fn Allocator.held_at(self, actuator: Int) -> F64? { try @holds.get(actuator) }

// Lists the actuators that seem to have failed, in order, apart from those already marked.
pub fn Allocator.suspects(self) -> List<Suspect> {
  claim every suspect in result {
    0 <= suspect.actuator < @actuators().size
      and identical(suspect.strength, @strengths()[suspect.actuator])
  }

  claim every at in 1..result.size { result[at - 1].actuator < result[at].actuator }
  claim every i, strength in @strengths() {
    result.any(suspect => suspect.actuator == i)
      == (strength < @learner.settings.suspect_below and not @is_failed(i))
  }

  @learner.suspects(@failed)
}

// Says that there's one command for each actuator, and that it keeps to the actuator's limits.
pub spec fn Allocator.are_within_limits(self, commands: [F64]) -> Bool {
  @rig.are_within_limits(commands)
}

// Says that a marked actuator with a lag may still be delivering more than the axis's noise.
pub spec fn Allocator.is_running_down_on(self, axis: Int) -> Bool {
  require 0 <= axis < @rig.axes.size

  @learner.is_running_down_on(axis, @rig, @failed, @outputs)
}

// Returns the commands that come closest to the request, which has a value for each axis. Among
// those that come equally close, it picks the ones that spread the work most evenly. They're chosen
// as if each stray effect were 0, but the prediction has every effect. It ignores rates and lags.
pub fn Allocator.allocate(self, request: [F64]) -> Allocation fails Refusal {
  claim terminates
  claim rig.are_axis_values(request, @rig.axes.size) == (succeeds or fails :unsolved)
  claim if succeeds { @are_within_limits(result.commands) }
  claim if succeeds {
    every i, actuator in @actuators() {
      if @is_failed(i) {
        identical(result.commands[i], actuator.neutral)
      } else if @held_at(i) is some(held) {
        result.commands[i] == held
      }
    }
  }

  claim if succeeds {
    result.unmet.size == request.size
      and result.predicted.size == request.size
      and every at, wanted in request { identical(result.unmet[at], wanted - result.predicted[at]) }
  }

  claim if succeeds {
    identical(result.predicted, @rig.predict(result.commands, @strengths()))
  }

  claim if succeeds { identical(result.suspects, @suspects()) }

  // The solver's problem is made from this request, at the estimated strengths.
  claim before sharing.commands_for(_, wanted, estimates, _) {
    identical(wanted, request) and identical(estimates, @strengths())
  }

  // Lower priorities give way first. The prover can't follow a search in floats this far.
  tested claim if succeeds { @keeps_priorities(request, result.commands, @roles()) }

  @allocate_within(request, @roles())
}

// Allocates as `allocate` does, but among the commands that each actuator can get to from its last
// one, in the seconds that they'll be in effect. They become the last commands, and the outputs
// move on to where they'll be at the end of that time.
pub fn Allocator.step(edit self, request: [F64], seconds: F64) -> Allocation fails Refusal {
  claim terminates
  claim (rig.are_axis_values(request, @rig.axes.size) and 0.0 < seconds <= 1e30)
    == (succeeds or fails :unsolved)
  claim if succeeds {
    identical(@last_commands(), result.commands)
  } else {
    identical(self, old self)
  }

  claim if succeeds { @are_within_limits(result.commands) }
  claim if succeeds {
    every i, actuator in @actuators() {
      if @is_failed(i) {
        identical(result.commands[i], actuator.neutral)
      } else {
        motion.keeps_to_rates(actuator, (old self).last_commands()[i], result.commands[i], seconds)
      }
    }
  }

  // A held actuator gets as near to its hold as its rates allow, whatever the request.
  claim if succeeds {
    every i, actuator in @actuators() {
      if not @is_failed(i) and @held_at(i) is some(held) {
        reach = motion.reach(actuator, (old self).last_commands()[i], seconds)
        result.commands[i] == held.clamp(reach.low, reach.high)
      }
    }
  }

  claim if succeeds {
    result.unmet.size == request.size
      and result.predicted.size == request.size
      and every at, wanted in request { identical(result.unmet[at], wanted - result.predicted[at]) }
  }

  claim if succeeds {
    identical(result.predicted, @rig.predict(result.commands, @strengths()))
  }

  claim if succeeds { identical(result.suspects, @suspects()) }
  claim before sharing.commands_for(_, wanted, estimates, _) {
    identical(wanted, request) and identical(estimates, (old self).strengths())
  }

  claim if succeeds {
    every i, actuator in @actuators() {
      before = (old self).outputs()[i]
      identical(@outputs()[i], motion.follow(before, result.commands[i], actuator.lag, seconds))
    }
  }

  // With no rates it gives the ordinary commands, and once it has got to those, it stays there.
  claim if succeeds {
    ordinary = (old self).allocate(request).commands
    is_unrestricted = every actuator in @actuators() {
      actuator.speed_up_rate is none and actuator.slow_down_rate is none
    }

    if is_unrestricted or (old self).last_commands() == ordinary {
      identical(result.commands, ordinary)
    }
  }

  tested claim if succeeds {
    @keeps_priorities(
      request,
      result.commands,
      (old self).roles_in_step((old self).roles(), seconds),
    )
  }

  if not (0.0 < seconds <= max_magnitude) { fail :bad_seconds }
  roles = @roles()
  narrowed = @roles_in_step(roles, seconds)

  // The ordinary commands are the best of all, so they stand if they're within reach. A search in
  // narrower bounds rounds differently, and could walk a faint actuator away from them.
  var answer = @allocate_within(request, roles)
  if not sharing.are_within_reach(answer.commands, narrowed) {
    answer = @allocate_within(request, narrowed)
  }

  @last_commands = answer.commands
  @outputs = List.filled_by(@outputs.size, i => {
    motion.follow(@outputs[i], answer.commands[i], @rig.actuators[i].lag, seconds)
  })

  answer
}

// Sets both the last commands and the outputs, for a machine that's already running.
pub fn Allocator.set_commands(edit self, commands: [F64]) fails Refusal {
  claim succeeds == @are_within_limits(commands)
  claim if succeeds {
    identical(@last_commands(), commands) and identical(@outputs(), commands)
  } else {
    identical(self, old self)
  }

  @check_commands(commands)
  @last_commands = commands
  @outputs = commands
}

// Learns from what was measured on each axis while `commands` were in effect. They needn't be the
// latest ones, or come from `allocate`. Returns the measurements less what was predicted for them.
pub fn Allocator.observe(edit self, commands: [F64], measured: [F64]) -> List<F64> fails Refusal {
  claim terminates
  claim succeeds == (@are_within_limits(commands) and rig.are_axis_values(measured, @rig.axes.size))
  claim if succeeds {
    result.size == measured.size and every at, value in measured {
      identical(result[at], value - @rig.predict(commands, (old self).strengths())[at])
    }
  }

  claim if fails { identical(self, old self) }
  claim if succeeds {
    every i, actuator in @actuators() {
      if commands[i] == actuator.neutral or @is_failed(i) {
        identical(@strengths()[i], (old self).strengths()[i])
      }
    }
  }

  claim if succeeds {
    @learner.doubts_idle_suspects(old @learner, @rig, @failed, commands)
  }

  @check_commands(commands)
  surprises = @surprises(commands, measured)
  @learner.learn(@rig, @failed, commands, commands, measured.map(value => some(value)))
  surprises
}

// Learns from what was measured at the end of the latest step, on each axis where no marked
// actuator is running down. Returns all the measurements less what the outputs should have
// delivered.
pub fn Allocator.observe_step(edit self, measured: [F64]) -> List<F64> fails Refusal {
  claim terminates
  claim succeeds == rig.are_axis_values(measured, @rig.axes.size)
  claim if succeeds {
    result.size == measured.size and every at, value in measured {
      identical(result[at], value - @rig.predict(@outputs(), (old self).strengths())[at])
    }
  }

  claim if fails { identical(self, old self) }
  claim every i, actuator in @actuators() {
    if @last_commands()[i] == actuator.neutral or @is_failed(i) {
      identical(@strengths()[i], (old self).strengths()[i])
    }
  }

  claim @learner.doubts_idle_suspects(old @learner, @rig, @failed, @last_commands())

  surprises = @surprises(@outputs, measured)
  readings = @learner.usable_readings(@rig, @failed, @outputs, measured)
  @learner.learn(@rig, @failed, @last_commands, @outputs, readings)
  surprises
}

// Gives the actuator its neutral value from now on, and its share to the rest.
pub fn Allocator.mark_failed(edit self, actuator: Int) fails Refusal {
  claim succeeds == (0 <= actuator < @actuators().size)
  claim if succeeds { @is_failed(actuator) } else { identical(self, old self) }
  claim every i: Int { i == actuator or @is_failed(i) == (old self).is_failed(i) }

  @check_actuator(actuator)
  @failed[actuator] = true
}

// Puts the actuator back in service, with the estimate that it had.
pub fn Allocator.mark_working(edit self, actuator: Int) fails Refusal {
  claim succeeds == (0 <= actuator < @actuators().size)
  claim if succeeds { not @is_failed(actuator) } else { identical(self, old self) }
  claim every i: Int { i == actuator or @is_failed(i) == (old self).is_failed(i) }

  @check_actuator(actuator)
  @failed[actuator] = false
}

// Gives the actuator this command whatever the request, until it's released, and has the rest work
// around it. A mark still puts it at neutral, and a step still keeps to its rates.
pub fn Allocator.hold(edit self, actuator: Int, command: F64) fails Refusal {
  claim succeeds
    == (0 <= actuator < @actuators().size
      and @actuators()[actuator].low <= command <= @actuators()[actuator].high)
  claim if succeeds {
    identical(@held_at(actuator), some(command))
  } else {
    identical(self, old self)
  }

  claim every i: Int {
    i == actuator or identical(@held_at(i), (old self).held_at(i))
  }

  @check_actuator(actuator)
  Actuator { low, high, .. } = @rig.actuators[actuator]
  if not (low <= command <= high) { fail :bad_command(actuator) }
  @holds[actuator] = command
}

// Ends the actuator's hold, if it has one.
pub fn Allocator.release(edit self, actuator: Int) fails Refusal {
  claim succeeds == (0 <= actuator < @actuators().size)
  claim if succeeds { @held_at(actuator) is none } else { identical(self, old self) }
  claim every i: Int {
    i == actuator or identical(@held_at(i), (old self).held_at(i))
  }

  @check_actuator(actuator)
  @holds[actuator] = none
}

// Forgets what was learned about an actuator, as after a repair, or to load a saved estimate.
pub fn Allocator.reset_strength(edit self, actuator: Int, strength: F64 = 1.0) fails Refusal {
  claim succeeds == (0 <= actuator < @actuators().size and 0.0 <= strength <= 2.0)
  claim if succeeds {
    @strengths()[actuator] == max(strength, 0.001)
  } else {
    identical(self, old self)
  }

  claim every i, before in (old self).strengths() {
    i == actuator or identical(@strengths()[i], before)
  }

  @check_actuator(actuator)
  if not (0.0 <= strength <= max_strength) { fail :bad_strength }
  @learner.reset(actuator, strength)
}

fn Allocator.allocate_within(self, request: [F64], roles: [Role]) -> Allocation fails Refusal {
  proved require sharing.are_roles(roles, @rig.actuators)
  claim if succeeds {
    result.commands.size == roles.size and sharing.are_within_reach(result.commands, roles)
  }

  @check_axis_values(request)
  commands = sharing.commands_for(@rig, request, @strengths(), roles) else fail :unsolved
  predicted = @rig.predict(commands, @strengths())
  Allocation { commands, predicted, unmet: difference(request, predicted), suspects: @suspects() }
}

// Says that no actuator, moved alone, could do noticeably more for the highest axes that it
// affects.
spec fn Allocator.keeps_priorities(self, request: [F64], commands: [F64], roles: [Role]) -> Bool {
  counted = sharing.without_strays(@rig)
  every i, role in roles {
    not priorities.could_do_better(counted, @strengths(), request, commands, i, role.reach())
  }
}

// Each actuator's role, if it takes no time to move.
fn Allocator.roles(self) -> List<Role> {
  claim sharing.are_roles(result, @rig.actuators)

  // An actuator that isn't marked or held takes a share, however weak it looks.
  claim every i, actuator in @rig.actuators {
    if @failed[i] {
      identical(result[i], :fixed(actuator.neutral))
    } else if @holds[i] is some(held) {
      identical(result[i], :fixed(held))
    } else if actuator.travel() >= 1e-30 {
      result[i] is :movable(reach, _) and identical(reach, motion.limits(actuator))
    }
  }

  List.filled_by(@failed.size, i => {
    actuator = @rig.actuators[i]
    if @failed[i] { return :fixed(actuator.neutral) }
    if @holds[i] is some(held) { return :fixed(held) }
    unit = actuator.travel() * @learner.lean(i)
    if unit > 0.0 { :movable(motion.limits(actuator), unit) } else { :fixed(actuator.neutral) }
  })
}

// Narrows the roles to what the rates allow. A marked actuator goes to neutral at once.
fn Allocator.roles_in_step(self, roles: [Role], seconds: F64) -> List<Role> {
  proved require sharing.are_roles(roles, @rig.actuators) and 0.0 < seconds <= 1e30
  claim sharing.are_roles(result, @rig.actuators)
  claim every i, actuator in @rig.actuators {
    reach = motion.reach(actuator, @last_commands[i], seconds)
    identical(result[i], if @failed[i] { roles[i] } else { roles[i].narrowed_to(reach) })
  }

  List.filled_by(roles.size, i => {
    if @failed[i] { return roles[i] }
    roles[i].narrowed_to(motion.reach(@rig.actuators[i], @last_commands[i], seconds))
  })
}

fn Allocator.surprises(self, outputs: [F64], measured: [F64]) -> List<F64> fails Refusal {
  require outputs.size == @rig.actuators.size

  @check_axis_values(measured)
  difference(measured, @rig.predict(outputs, @strengths()))
}

fn Allocator.check_actuator(self, actuator: Int) fails Refusal {
  if not (0 <= actuator < @failed.size) { fail :no_such_actuator(actuator) }
}

fn Allocator.check_axis_values(self, values: [F64]) fails Refusal {
  claim succeeds == rig.are_axis_values(values, @rig.axes.size)

  if values.size != @rig.axes.size { fail :wrong_axis_count }
  if values.find_where(value => not is_in_range(value)) is some(at) { fail :bad_value(at) }
}

// An actuator can't have followed a command past its limits, and would be blamed for the shortfall.
fn Allocator.check_commands(self, commands: [F64]) fails Refusal {
  if commands.size != @rig.actuators.size { fail :wrong_command_count }
  for i, actuator in @rig.actuators {
    if not (actuator.low <= commands[i] <= actuator.high) { fail :bad_command(i) }
  }
}

fn difference(values: [F64], others: [F64]) -> List<F64> {
  require values.size == others.size

  List.filled_by(values.size, at => values[at] - others[at])
}
