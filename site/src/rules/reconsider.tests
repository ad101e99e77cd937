import ./helpers { id_of, study_of }
import ./plans { Plan, Plans }

fn told(study: Study) -> List<Text> {
  doubts(study)
    .map(found => "{study.feature(found.id)?.name else "?"} to {found.to.name}: {found.gain}")
}

test "each verdict's best alternative is ranked by what it earns" {
  var study =
    study_of([("Ada", 100, "SSO"), ("Bo", 30, "API"), ("Cy", 30, "API, Chat"), ("Di", 10, "Chat")])
  study.add_feature("Unwanted", "")
  for name in ["SSO", "Chat", "Unwanted"] { study.place(id_of(study, name), :low) }
  expect told(study).is_empty()

  // Chat on Team would lose Di and lift nobody, so it isn't listed.
  study.place(id_of(study, "API"), :top)
  expect told(study) == ["SSO to top: 90.00", "API to middle: 60.00"]
}

test "winning a customer for a free plan counts as an improvement" {
  var study = study_of([("Ada", 5, "Chat")])
  study = study.priced_at(Plans { ..study.plans, low: Plan { name: "Free", price: 0 } })
  study.place(id_of(study, "Chat"), :top)
  expect doubts(study).map(found => (found.to, found.is_improvement())) == [(Tier.low, true)]
}

fn advised(study: Study) -> (Finding, List<Text>) {
  given = advice(study)
  (given.finding, given.shown.map(found => "{study.feature(found.id)?.name else "?"} {found.gain}"))
}

test "only the four best improvements are shown" {
  var study = study_of([
    ("Ada", 30, "A"),
    ("Bo", 100, "B"),
    ("Cy", 100, "C"),
    ("Di", 100, "C, D"),
    ("Ed", 100, "E"),
  ])
  expect advised(study) == (:unfinished, [])
  for name in ["A", "B", "C", "D", "E"] { study.place(id_of(study, name), :low) }
  expect advised(study) == (:improvements, ["C 180.00", "B 90.00", "D 90.00", "E 90.00"])
}

test "a close call is only shown when nothing would earn more" {
  var study = study_of([("Ada", 100, "SSO"), ("Bo", 30, "SSO"), ("Cy", 30, "API")])
  study.place(id_of(study, "SSO"), :top)
  study.place(id_of(study, "API"), :low)
  expect advised(study) == (:improvements, ["API 20.00"])
  study.place(id_of(study, "API"), :middle)
  expect advised(study) == (:closest_calls, ["SSO -40.00"])
  study.remove_prospect(study.prospects[1].id)
  expect advised(study) == (:nothing, [])
}

test "of two changes that earn the same, the one that wins more customers comes first" {
  var study = study_of([("Ada", 30, "SSO"), ("Bo", 10, "Chat"), ("Cy", 10, "Chat")])
  study.place(id_of(study, "SSO"), :low)
  study.place(id_of(study, "Chat"), :top)
  expect advised(study) == (:improvements, ["Chat 20.00", "SSO 20.00"])
}
