// Turns a wanted force or flow on several axes into commands for many actuators.
//
// Axes and actuators are known by their positions in the lists that Allocator.new was given.

pub module

import ./rig { Rig, is_in_range }
import ./sharing

pub type Axis = rig.Axis
pub type Actuator = rig.Actuator
pub type SetupError = rig.SetupError

// Why a call was refused. Each number is the position of an axis or an actuator.
pub type Refusal =
  | wrong_axis_count
  | bad_value(Int)
  | no_such_actuator(Int)
  // The solver's arithmetic overflowed, as an effect of 1e-200 can make it, or it ran out of steps.
  | unsolved

Refusal is Shown {
  fn text(self) -> Text {
    match self {
      :wrong_axis_count => "there has to be one value for each axis"
      :bad_value(at) => "axis {at} needs a value from -1e30 to 1e30"
      :no_such_actuator(at) => "there is no actuator {at}"
      :unsolved => "the solver found no answer"
    }
  }
}

pub data Allocation {
  // A command for each actuator.
  commands: List<F64>,
  // For each axis, what the commands should deliver at the estimated strengths.
  predicted: List<F64>,
  // For each axis, the request less the prediction. It includes rounding, so it's seldom exactly 0.
  unmet: List<F64>,
}

pub type Allocator { rig: Rig, strengths: List<F64>, failed: List<Bool> }
  claim @strengths.size == @rig.actuators.size and @failed.size == @rig.actuators.size

pub fn Allocator.new(axes: [Axis], actuators: [Actuator]) -> Allocator fails SetupError {
  claim if succeeds { identical(result.actuators(), actuators) }
  claim if succeeds {
    every i: Int { not result.is_failed(i) }
  }

  Allocator {
    rig: Rig.new(axes, actuators),
    strengths: List.filled(actuators.size, 1.0),
    failed: List.filled(actuators.size, false),
  }
}

pub fn Allocator.actuators(self) -> [Actuator] { @rig.actuators }

// Says whether the actuator is marked as failed.
pub fn Allocator.is_failed(self, actuator: Int) -> Bool { @failed.get(actuator) == true }

// Returns the commands that come closest to the request, which has a value for each axis. Among
// those that come equally close, it picks the ones that spread the work most evenly.
pub fn Allocator.allocate(self, request: [F64]) -> Allocation fails Refusal {
  claim if succeeds {
    result.commands.size == @actuators().size
      and every i, actuator in @actuators() { actuator.low <= result.commands[i] <= actuator.high }
  }

  claim if succeeds {
    every i, actuator in @actuators() {
      if @is_failed(i) { identical(result.commands[i], actuator.neutral) }
    }
  }

  claim if succeeds {
    result.unmet.size == request.size
      and result.predicted.size == request.size
      and every at, wanted in request { identical(result.unmet[at], wanted - result.predicted[at]) }
  }

  @check_axis_values(request)
  units = List.filled_by(@failed.size, i => @effort_unit(i))
  commands = sharing.commands_for(@rig, request, @strengths, units) else fail :unsolved
  predicted = @rig.predict(commands, @strengths)
  unmet = List.filled_by(request.size, at => request[at] - predicted[at])
  Allocation { commands, predicted, unmet }
}

// Gives the actuator its neutral value from now on, and its share to the rest.
pub fn Allocator.mark_failed(edit self, actuator: Int) fails Refusal {
  claim succeeds == (0 <= actuator < @actuators().size)
  claim if succeeds { @is_failed(actuator) } else { identical(self, old self) }
  claim every i: Int { i == actuator or @is_failed(i) == (old self).is_failed(i) }

  @check_actuator(actuator)
  @failed[actuator] = true
}

// Puts the actuator back in service, with the estimate that it had.
pub fn Allocator.mark_working(edit self, actuator: Int) fails Refusal {
  claim succeeds == (0 <= actuator < @actuators().size)
  claim if succeeds { not @is_failed(actuator) } else { identical(self, old self) }
  claim every i: Int { i == actuator or @is_failed(i) == (old self).is_failed(i) }

  @check_actuator(actuator)
  @failed[actuator] = false
}

fn Allocator.effort_unit(self, actuator: Int) -> F64 {
  if @failed[actuator] { return 0.0 }
  @rig.actuators[actuator].travel()
}

fn Allocator.check_actuator(self, actuator: Int) fails Refusal {
  if not (0 <= actuator < @failed.size) { fail :no_such_actuator(actuator) }
}

fn Allocator.check_axis_values(self, values: [F64]) fails Refusal {
  if values.size != @rig.axes.size { fail :wrong_axis_count }
  if values.find_where(value => not is_in_range(value)) is some(at) { fail :bad_value(at) }
}
