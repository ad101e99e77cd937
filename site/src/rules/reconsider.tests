import ./helpers { id_of, study_of }

fn told(study: Study) -> List<Text> {
  doubts(study)
    .map(found => "{study.feature(found.id)?.name else "?"} to {found.to.name}: {found.gain}")
}

test "each verdict's best alternative is ranked by what it earns" {
  var study =
    study_of([("Ada", 100, "SSO"), ("Bo", 30, "API"), ("Cy", 30, "API, Chat"), ("Di", 10, "Chat")])
  study.add_feature("Unwanted", "")
  for name in ["SSO", "Chat", "Unwanted"] { study.place(id_of(study, name), :low) }
  expect told(study).is_empty()

  // Chat on Team would lose Di and lift nobody, so it isn't listed.
  study.place(id_of(study, "API"), :top)
  expect told(study) == ["SSO to top: 90.00", "API to middle: 60.00"]
}

test "winning a customer for a free plan counts as an improvement" {
  var study = study_of([("Ada", 5, "Chat")])
  study.plans.low.price = 0
  study.place(id_of(study, "Chat"), :top)
  expect doubts(study).map(found => (found.to, found.is_improvement())) == [(Tier.low, true)]
}
