import ./helpers { id_of, study_of }

fn told(before: Study, after: Study) -> List<Text> {
  reports(moves(before, after)).map(report => report.text)
}

test "people move in each of the four directions" {
  study = study_of([("Ada", 100, "API"), ("Bo", 150, "API"), ("Cy", 30, "API"), ("Di", 500, "")])
  api = id_of(study, "API")
  on_top = supposing(study, api, :top)
  expect told(study, on_top) == ["Ada and Bo move up", "Cy walks away"]
  expect told(on_top, supposing(study, api, :middle)) == ["Cy comes back", "Ada and Bo move down"]
  expect told(study, supposing(study, api, :low)).is_empty()
}

test "removing one prospect doesn't move the next" {
  before = study_of([("Ada", 5, ""), ("Bo", 50, "")])
  var after = copy before
  after.remove_prospect(before.prospects[0].id)
  expect told(before, after).is_empty() and told(after, before).is_empty()
}

test "strangers who share an id aren't taken for one person" {
  ours = study_of([("Ada", 5, "")])
  expect moves_between_studies(ours, study_of([("Bo", 50, "")])).is_empty()
  expect moves_between_studies(ours, study_of([("Ada", 50, "")])).map(move => move.name) == ["Ada"]
}

test "each direction is worded for one person and for several" {
  cases: List<(Choice, Choice, Text, Text)> = [
    (Tier.low, Tier.top, "P1 moves up", "P1 and P2 move up"),
    (Tier.top, Tier.middle, "P1 moves down", "P1 and P2 move down"),
    (none, Tier.low, "P1 comes back", "P1 and P2 come back"),
    (Tier.low, none, "P1 walks away", "P1 and P2 walk away"),
  ]

  for (from, to, one, two) in cases {
    both = [1, 2].map(id => Move { prospect_id: id, name: "P{id}", from, to })
    expect reports(both[..1]).map(report => report.text) == [one]
    expect reports(both).map(report => report.text) == [two]
  }
}
