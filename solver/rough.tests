test "what cancels to within rounding is 0, and a number that's only small isn't" {
  expect Rough(0.1).plus(Rough(0.2)).minus(Rough(0.3)).cleaned() == Rough(0.0)
  expect Rough(1e-200).cleaned() == Rough(1e-200)
}

test "a pivot's goal is cleaned more finely than other numbers, and keeps its scale" {
  small = Rough { value: 1e-12, scale: 1.0 }
  expect small.cleaned() == Rough(0.0) and small.cleaned_for_pivot() == small
  expect Rough { ..small, value: 1e-15 }.cleaned_for_pivot() == Rough { value: 0.0, scale: 1.0 }
}

test "rounding that's magnified by a faint divisor is still known for rounding" {
  faint = Rough(1.0 + 1e-9).minus(Rough(1.0))
  difference = Rough(1e-9).over(faint).minus(Rough(1.0))
  expect difference.value.abs() > 1e-8 and difference.cleaned() == Rough(0.0)
}

test "a quotient that's too large is cut short, and doesn't pass for rounding" {
  quotient = Rough(-1e100).over(Rough(1e-300))
  expect quotient.cleaned().value == -1e120 and quotient.scale.is_finite()
}

test "large numbers that have canceled don't hide a small one" {
  var sums = Roughs([0.3, 0.3])
  sums.add(Rough(-3.0), Roughs([0.1, 0.0]))
  sums.add(Rough(1e-30), Roughs([1.0, 1.0]))
  expect sums.values == [1e-30, 0.3]
}

test "eliminating a column leaves exactly 0 in those that are parallel to it" {
  var row = Roughs([0.1, 0.3, 1.0]), pivot = Roughs([0.7, 2.1, 0.0])
  pivot.divide(0.7)
  expect row.eliminate(pivot, 0).value == 0.1 and row.values == [0.0, 0.0, 1.0]
}
