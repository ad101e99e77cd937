import ./helpers { prospect, three_plans }

const one_in_each: Verdicts = Map.of([1, 2, 3], id => (id, Tier.all[id - 1]))

fn choice_of(budget: Price, needs: List<FeatureId>) -> Choice {
  choose(three_plans, one_in_each, prospect(budget, needs))
}

test "a big spender takes the cheapest plan that will do" {
  expect choice_of(500, []) == Tier.low
  expect choice_of(500, [1]) == Tier.low
  expect choice_of(500, [2, 1]) == Tier.middle
  expect choice_of(500, [1, 3, 2]) == Tier.top
}

test "a plan that costs the whole budget is affordable, and a cent more isn't" {
  expect choice_of(30, [2]) == Tier.middle
  expect choice_of(29.99, [2]) is none
}

test "nobody settles for a plan that lacks one of their needs" {
  expect choice_of(99, [1, 2, 3]) is none
}

test "an undecided need moves nobody" { expect choice_of(500, [2, 4]) == Tier.middle }
