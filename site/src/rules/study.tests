import ./helpers { id_of, study_of }

fn names(features: [Feature]) -> List<Text> { features.map(feature => feature.name) }

test "a need is one feature, however it's capitalized or repeated" {
  study = study_of([("Ada", 100, "SSO, API"), ("Bo", 20, "api, Api, Export")])
  expect names(study.features) == ["SSO", "API", "Export"]
  expect names(study.needs_of(study.prospects[1])) == ["API", "Export"]
}

test "two features can't share a name" {
  var study = study_of([("Ada", 100, "SSO, API")])
  expect study.add_feature("sso", "") fails NameTaken {}
  expect study.revise_feature(id_of(study, "API"), "SSO", "") fails NameTaken {}
  study.revise_feature(id_of(study, "API"), "Api", "For scripts.")
  expect names(study.features) == ["SSO", "Api"]
}

test "a removed feature leaves no need or verdict behind" {
  var study = study_of([("Ada", 100, "SSO, API")])
  sso = id_of(study, "SSO")
  study.place(sso, :top)
  study.remove_feature(sso)
  expect study.prospects[0].needs == [id_of(study, "API")] and study.verdicts.is_empty()
}

test "a feature is placed before another, or else last" {
  var study = study_of([("Ada", 100, "SSO, API, Export")])
  study.place(id_of(study, "SSO"), :low)
  expect names(study.features) == ["API", "Export", "SSO"]
  study.place(id_of(study, "Export"), :low, before: id_of(study, "API"))
  expect names(study.features) == ["Export", "API", "SSO"]
}

test "rewriting an interview keeps the prospect's id and place" {
  var study = study_of([("Ada", 100, "SSO"), ("Bo", 20, "")])
  id = study.prospects[0].id
  study.record(Interview { name: "Ada L.", budget: 90, needs: ["API"] }, replacing: id)
  expect study.prospects.map(prospect => prospect.name) == ["Ada L.", "Bo"]
  expect study.prospects[0].id == id and names(study.needs_of(study.prospects[0])) == ["API"]
}

test "of an older study's look-alikes, typed words find the one that's spelled so, or the plain one" {
  text = json.encode(study_of([("Ada", 100, "Odd, Audit log")])).replace("Odd", "Audit  log")
  study = json.try_decode<Study>(text) else panic("an older study opens")
  for name in ["Audit  log", "Audit log"] {
    words = name.upper_ascii()
    expect study.feature_named(words)?.name == name and study.feature_typed(words)?.name == name
  }

  // Neither is spelled so.
  expect study.feature_named("Audit   log")?.name == "Audit  log"
  expect study.feature_typed("Audit   log")?.name == "Audit log"
}
