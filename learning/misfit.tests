fn after(deviations: [F64], contribution: F64 = 10.0) -> Misfit {
  var misfit = Misfit.new()
  for deviation in deviations {
    var evidence = Evidence.new()
    evidence.add(contribution, deviation)
    misfit.record(evidence)
  }

  misfit
}

test "a few wild measurements raise no alarm" { expect not after([1e30, 1e30, 1e30]).is_alarming() }

test "a small, steady error raises an alarm, which ends when the measurements fit again" {
  steady = List.filled(40, -1.0)
  expect after(steady).is_alarming()
  expect not after(steady + List.filled(10, 0.0)).is_alarming()
}

test "an error that swings both ways raises an alarm" {
  expect after([4.0, -4.0, 4.0, -4.0, 4.0]).is_alarming()
}

test "errors say little about an actuator whose work is lost in the noise" {
  expect not after(List.filled(100, 3.0), each(0.0, 1e-200, 0.1)).is_alarming()
}
