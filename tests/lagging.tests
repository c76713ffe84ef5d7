import effort { Actuator, Allocator }
import ./near { near }
import ./rigs { axis, fans }

fn lagging_fans(count: Size, lag: F64) -> Allocator {
  Allocator.new([axis(1)], fans(count).map(fan => Actuator { ..fan, lag }))
}

test "an output lags behind its command, and the prediction doesn't" {
  var allocator = lagging_fans(1, 2.0)
  answer = allocator.step([10.0], 2.0)
  expect answer.commands == [1.0] and answer.predicted == [10.0] and answer.unmet == [0.0]
  expect near(allocator.outputs(), [0.632121], 1e-6)

  expect allocator.step([0.0], 2.0).commands == [0.0]
  expect near(allocator.outputs(), [0.232544], 1e-6)
}

test "an output starts at neutral" {
  servo = Actuator { effect: [1.0], low: 0.0, high: 4.0, neutral: 2.0, lag: 1.0 }
  expect Allocator.new([axis(1)], [servo]).outputs() == [2.0]
}

test "a marked fan's output runs down from where it was set" {
  var allocator = lagging_fans(1, 2.0)
  allocator.set_commands([1.0])
  allocator.mark_failed(0)
  expect allocator.outputs() == [1.0]

  expect allocator.step([10.0], 2.0).commands == [0.0]
  expect near(allocator.outputs(), [0.367879], 1e-6)
}
