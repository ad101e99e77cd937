import ./example { example }
import ./helpers { Sketch, id_of, study_from, study_of }
import ./reconsider { doubts, earnings }

fn all_in(take study: Study, tier: Tier) -> Study {
  for id in study.features.map(feature => feature.id) { study.place(id, tier) }
  study
}

test "two changes that only pay together are found, and the rest is left alone" {
  study = all_in(study_of([("Ada", 30, "API, Chat"), ("Bo", 100, "SSO, Audit")]), :top)
  expect doubts(study).is_empty()
  best = best_table(study, 1000)
  expect best.is_complete and best.earnings == 130
  expect best.changes(study).map(change => change.id) == [id_of(study, "API"), id_of(study, "Chat")]
}

test "the example is searched to the end, and every feature keeps a plan" {
  study = all_in(example(), :low)
  best = best_table(study, affordable_steps(study))

  // Trying all 531,441 tables, outside this program, also gives $1,120.
  expect best.is_complete and best.earnings == 1120 and best.verdicts.size == 12
}

test "a search that runs out of steps says so, and still beats every single change" {
  study = all_in(example(), :low)
  best = best_table(study, 5)
  expect not best.is_complete and best.earnings > earnings(study) + doubts(study)[0].gain
}

test "making the changes earns what the search said" (sketches: List<Sketch>, tiers: [Tier; 4]) {
  var study = study_from(sketches)
  for at, id in study.features.map(feature => feature.id) { study.place(id, tiers[at]) }
  best = best_table(study, 1000)
  expect best.is_complete and earnings(with_changes(study, best.changes(study))) == best.earnings
}
