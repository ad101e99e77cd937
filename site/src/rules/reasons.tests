import ./helpers { id_of, study_of }
import ./ladder { standings }

test "each kind of choice has its reason" {
  var study = study_of([
    ("Ada", 100, "SSO, API"),
    ("Bo", 60, "API, SSO"),
    ("Cy", 50, "API, Chat"),
    ("Di", 20, "Chat"),
    ("Ed", 15, ""),
    ("Flo", 7.50, "Chat"),
  ])
  study.place(id_of(study, "SSO"), :top)
  study.place(id_of(study, "API"), :middle)
  expect standings(study).map(each => "{stance(study, each)}: {reason(study, each)}") == [
    "Takes Business: They need Business for SSO.",
    "Walks away: They'd need Business for SSO, and it's $40 over their budget.",
    "Likely takes Team: They need Team for API.",
    "Likely takes Starter: Nothing that's decided so far takes them past Starter.",
    "Takes Starter: Starter has all that they need.",
    "Walks away: Even Starter is $2.50 over their budget.",
  ]
}
