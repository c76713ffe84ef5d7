fn after(deviations: [F64]) -> Misfit {
  var misfit = Misfit.new()
  for deviation in deviations { misfit.record(deviation) }
  misfit
}

test "a few wild measurements raise no alarm" { expect not after([1e30, 1e30, 1e30]).is_alarming() }

test "a small, steady error raises an alarm, which ends when the measurements fit again" {
  steady = List.filled(40, -1.0)
  expect after(steady).is_alarming()
  expect not after(steady + List.filled(10, 0.0)).is_alarming()
}

test "an error that swings both ways raises an alarm" {
  expect after([4.0, -4.0, 4.0, -4.0, 4.0]).is_alarming()
}
