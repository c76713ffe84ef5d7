// Arithmetic on lists of floats.

pub fn largest_magnitude(values: [F64]) -> F64 {
  var largest = 0.0
  for value in values {
    if value.abs() > largest { largest = value.abs() }
  }

  largest
}

pub fn add_scaled(edit values: [F64], factor: F64, others: [F64]) {
  require values.size == others.size

  for i in 0..values.size { values[i] += factor * others[i] }
}
