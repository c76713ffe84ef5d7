import /tests/near { near }

fn blend(shares: [F64], goal: F64) -> Blend {
  Blend { shares: shares.map(share => Rough(share)), goal: Rough(goal) }
}

fn values(numbers: [Rough]) -> List<F64> { numbers.map(number => number.value) }

test "twin equations split their disagreement" {
  twin = blend([1.0], 4.0)
  found = overshoots([blend([], 0.0)], [twin])
  expect near(values(found), [2.0]) and twin.error(found).value.is_near(2.0, 1e-9)
}

test "a later pivot is overshot so as to undo its share of an earlier one's overshoot" {
  found = overshoots([blend([], 0.0), blend([0.5], 0.0)], [blend([1.0, 0.0], 4.0)])
  expect near(values(found), [2.0, -1.0])
}

test "light equations compromise as precisely beside heavy ones as they would alone" {
  light = each(1e-6, 1e-20, 1e-90)
  others = [blend([1.0, 0.0], 4.0), blend([2.0 * light, 1.0], 6.0 * light)]
  found = overshoots([blend([], 0.0), blend([light], 0.0)], others)
  expect near([found[0].value, found[1].value / light], [2.0, 0.0])
  expect (others[1].error(found).value / light).is_near(2.0, 1e-9)
}
