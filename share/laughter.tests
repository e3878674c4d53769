test "the median is the middle score, in half points, and not the mean" {
  expect median([]) is none
  expect median([4]) == 8
  expect median([5, 0, 4]) == 8
  expect median([5, 1, 0, 2]) == 3
  expect median([0, 5, 5, 0, 0]) == 0
}

test "the median is what's left when the best and worst scores are struck out in pairs" (
  scores: List<Laughter>,
) {
  var left = copy scores
  while left.size > 2 {
    _ = left.remove(left.find(left.min() else never) else never)
    _ = left.remove(left.find(left.max() else never) else never)
  }

  if not left.is_empty() { expect median(scores) == left[0] + left[left.size - 1] }
}

test "three tryouts prove a joke however it did, and until then a median of 3 is promising" {
  expect verdict([]).standing is :unheard
  expect verdict([3]).standing is :promising
  expect verdict([5, 5]).standing is :promising
  expect verdict([2, 3]).standing is :weak
  expect verdict([0, 0, 0]).standing is :proven
}

test "a pause is the median times the seconds per point, rounded up" {
  expect pause(9, 3) == 14 and pause(6, 3) == 9 and pause(1, 1) == 1 and pause(10, 5) == 25
  expect pause(0, 5) == 0 and pause(10, 0) == 0
}
