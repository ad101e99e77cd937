import ./helpers { id_of, prospect, study_of }

fn dealt(study: Study) -> List<Text> { queue(study).map(card => card.feature.name) }

fn line_of(budgets: [Price]) -> Price {
  big_spender_line(budgets.map(budget => prospect(budget, [])))
}

fn four_prospects() -> Study {
  study_of([
    ("Ada", 200, "Chat, API, SSO"),
    ("Bo", 150, "Chat, SSO"),
    ("Cy", 20, "Chat, Themes, Export"),
    ("Di", 10, "Chat, Themes"),
  ])
}

test "the line cuts the prospects as evenly as their budgets allow" {
  expect line_of([40, 10, 9000, 20]) == 40
  expect line_of([10, 10, 10, 10, 50]) == 50
  expect line_of([10, 50, 50, 50, 50]) == 50
  expect line_of([10, 20, 30]) == 20
  expect line_of([]) == 0
}

test "what only one side needs comes first, and what everyone needs comes last" {
  expect dealt(four_prospects()) == ["SSO", "Themes", "API", "Export", "Chat"]
}

test "groups of different sizes are compared by share, and not by count" {
  study = study_of([("Ada", 90, "SSO"), ("Bo", 10, "Chat"), ("Cy", 10, "Chat"), ("Di", 10, "")])
  expect dealt(study) == ["SSO", "Chat"]
  chat = queue(study)[1].demand
  expect chat.lean() == -2 and chat.big.of == 1 and chat.small.of == 3
}

test "when budgets are all the same, the most needed feature comes first" {
  expect dealt(study_of([("Ada", 50, "SSO, API"), ("Bo", 50, "API")])) == ["API", "SSO"]
}

test "features that are put off come last, in the order that they were put off" {
  var study = four_prospects()
  for name in ["SSO", "Themes", "SSO"] { study.postpone(id_of(study, name)) }
  expect dealt(study) == ["API", "Export", "Chat", "Themes", "SSO"]
}

test "a reopened feature gets its own place back" {
  var study = four_prospects()
  sso = id_of(study, "SSO")
  study.postpone(sso)
  study.place(sso, :top)
  expect dealt(study) == ["Themes", "API", "Export", "Chat"]
  study.reopen(sso)
  expect dealt(study)[0] == "SSO"
}
