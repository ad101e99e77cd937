fn named(low: Str, middle: Str, top: Str) -> Plans fails Flaw {
  Plans.checked(
    Plan { name: low, price: 0 },
    Plan { name: middle, price: 1 },
    Plan { name: top, price: 2 },
  )
}

test "each plan needs a name of its own" {
  expect named("A", "B", "C") succeeds
  for (low, middle, top) in [(" ", "B", "C"), ("A", "", "C"), ("A", "B", "")] {
    expect named(low, middle, top) fails Flaw.no_name
  }

  for (low, middle, top) in [("A", "a", "C"), ("A", "B", "a"), ("A", "B", "b ")] {
    expect named(low, middle, top) fails Flaw.same_name
  }
}
