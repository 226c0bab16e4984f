fn later(from: Presswork, ticks: Int, held_at: F64?) -> Presswork {
  var step = from
  for _ in 0..ticks { step = step.next(held_at) }

  step
}

test "the roller passes over every row once" {
  var step = Presswork.rolling(rim, :gold), reached = 16
  while step.under_roller() is some((patch, carried)) {
    expect patch.top == reached and carried == :gold
    reached = patch.bottom
    step = step.next(none)
  }

  expect reached == 496 and step == :clear
}

test "paper waits to be peeled, follows the hand, and comes away when it's let go" {
  expect later(:laying(0.0), 500, none) == :pressed
  held = later(:pressed, 500, 300.0)
  expect held is :peeling(fold) and fold.is_near(150.0, 0.01)
  expect later(held, 60, none) == :clear
}
