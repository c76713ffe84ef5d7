import effort { Allocator, Learning, Refusal }
import ./rigs { axis, fans }

test "a call that has two things wrong with it always gets the same one of their errors" {
  var allocator = Allocator.new([axis(1)], fans(2))
  expect allocator.step([], 0.0) fails :bad_seconds
  expect allocator.observe([0.5, 2.0], []) fails :bad_command(1)
  expect allocator.reset_strength(2, 3.0) fails :no_such_actuator(2)
  expect Allocator.new([axis(1, -1.0)], fans(2), Learning { drift: 0.3 }) fails :bad_drift
}

fn wording(refusal: Refusal) -> Text { "{refusal}" }

test wording {
  :wrong_axis_count    => "there has to be one value for each axis"
  :bad_value(0)        => "axis 0 needs a value from -1e30 to 1e30"
  :wrong_command_count => "there has to be one command for each actuator"
  :bad_command(1)      => "the command for actuator 1 is outside its limits"
  :no_such_actuator(2) => "there is no actuator 2"
  :bad_strength        => "a strength has to be from 0 to 2"
  :bad_seconds         => "a step has to last more than 0 seconds, up to 1e30"
}
