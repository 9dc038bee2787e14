with Doubts = Unsettled.new()

test "an attempt raises a doubt unless it's known how it ended" {
  Attempt([1; 32]).succeeded()
  Attempt([2; 32]).had_no_effect()
  expect not Doubts.any()

  _ = Attempt([3; 32])
  expect Doubts.any() and Doubts.has([3; 32]) and not Doubts.has([2; 32])
}

test "a change that succeeds ends only the doubts that arose before it began" {
  _ = Attempt([1; 32])
  attempt = Attempt([2; 32])
  _ = Attempt([3; 32])
  attempt.succeeded()
  expect not Doubts.has([1; 32]) and Doubts.has([3; 32])
}
