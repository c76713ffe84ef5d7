pub fn near(actual: [F64], expected: [F64], tolerance: F64 = 1e-9) -> Bool {
  actual.size == expected.size
    and every i in 0..actual.size { (actual[i] - expected[i]).abs() <= tolerance }
}
