import ./helpers { Sketch, SmallId, id_of, study_from, study_of }
import ./ladder { standings }

test "each kind of choice has its reason" {
  var study = study_of([
    ("Ada", 100, "SSO, API"),
    ("Bo", 60, "API, SSO"),
    ("Cy", 50, "API, Chat"),
    ("Di", 20, "Chat"),
    ("Ed", 15, ""),
    ("Flo", 7.50, "Chat"),
  ])
  study.place(id_of(study, "SSO"), :top)
  study.place(id_of(study, "API"), :middle)
  expect standings(study).map(each => "{stance(study, each)}: {reason(study, each)}") == [
    "Takes Business: They need Business for SSO.",
    "Walks away: They'd need Business for SSO, and it's $40 over their budget.",
    "Likely takes Team: They need Team for API.",
    "Likely takes Starter: Nothing that's decided so far takes them past Starter.",
    "Takes Starter: Starter has all that they need.",
    "Walks away: Even Starter is $2.50 over their budget.",
  ]
}

test "a verdict is blamed for losing someone just when other verdicts would win them" (
  sketch: Sketch,
  made: List<(SmallId, Tier)>,
) {
  var study = study_from([sketch]), generous = study_from([sketch])
  ids = study.features.map(feature => feature.id)
  for (at, tier) in made { study.place(ids[at], tier) }
  for id in ids { generous.place(id, :low) }

  standing = standings(study)[0]
  given = reason(study, standing)
  if standings(generous)[0].outlook.likely is none {
    expect given == "Even Starter is $0.01 over their budget."
  } else {
    expect given.starts_with("They'd need") == (standing.outlook.likely is none)
    expect not given.starts_with("Even")
  }
}
