import ./helpers { Sketch, SmallId, every_ending, prospect, prospects_from, three_plans }

test "the range narrows to one figure as features are decided" {
  prospects = [prospect(100, [1, 2]), prospect(50, [2]), prospect(20, []), prospect(5, [1])]
  var verdicts = Verdicts()
  expect forecast(three_plans, verdicts, prospects) == Forecast { least: 20, likely: 30, most: 140 }
  verdicts[2] = :middle
  expect forecast(three_plans, verdicts, prospects) == Forecast { least: 70, likely: 70, most: 140 }
  verdicts[1] = :top
  expect forecast(three_plans, verdicts, prospects)
    == Forecast { least: 140, likely: 140, most: 140 }
}

test "someone who's on the top plan is settled, whatever else they need" {
  verdicts: Verdicts = Map.of([1], id => (id, Tier.top))
  expect outlook(three_plans, verdicts, prospect(100, [1, 2])).is_settled()
  expect not outlook(three_plans, verdicts, prospect(100, [2])).is_settled()
}

test "a prospect's worst and best can both happen" (sketch: Sketch, made: List<(SmallId, Tier)>) {
  verdicts: Verdicts = Map.of(made, ((id, tier)) => (Int(id), tier))
  someone = prospects_from([sketch])[0]
  choices = every_ending(verdicts).map(ending => choose(three_plans, ending, someone))
  foreseen = outlook(three_plans, verdicts, someone)
  expect choices.has(foreseen.worst) and choices.has(foreseen.likely) and choices.has(foreseen.best)
}
