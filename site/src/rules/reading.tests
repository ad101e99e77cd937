import ./helpers { id_of, study_of }
import ./plans { Tier }
import ./reconsider { earnings }

fn sample() -> Study {
  var study = study_of([("Ada", 100, "SSO, API"), ("Bo", 30, "API, SSO 2")])
  study.place(id_of(study, "SSO"), :top)
  study.place(id_of(study, "API"), :middle)
  study.postpone(id_of(study, "SSO 2"))
  study.set_cushion(20)
  study.set_kept(:middle, true)
  study
}

fn altered(from: Str, to: Str) -> Text {
  text = json.encode(sample())
  expect text.contains(from)
  text.replace(from, to)
}

// Each breaks a rule that the forms keep. The last part is what a browser's copy is mended to.
const breaches: List<(Text, Text, Text)> = [
  (`"API"`, `"sso"`, `"sso 3"`),
  (`"API"`, `" "`, `"Unnamed feature"`),
  (`"needs":[1,2]`, `"needs":[1,2,1]`, `"needs":[1,2]`),
  (`"Team"`, `""`, `"Unnamed plan"`),
  (`"Business"`, `"starter "`, `"starter 2"`),
  (`"Bo"`, `""`, `"Unnamed prospect"`),
]

test "a study is read back as it was written" {
  text = json.encode(sample())
  expect read_file(text) == sample() and read_saved(text) == sample()
}

test "a study that was saved without a cushion has 10% and nothing kept" {
  text = altered(`,"cushion":20,"kept":{"low":false,"middle":true,"top":false}`, "")
  study = read_file(text)
  expect study.cushion == 10 and Tier.all.all(tier => not study.kept.has(tier))
  expect earnings(study) == 130 and read_saved(text) == study
}

test "a file that breaks a rule of the forms is refused" {
  for (from, to, _) in breaches {
    expect read_file(altered(from, to)) fails Refusal.breaks_rules
  }
}

test "a browser's copy that breaks one is mended, and nothing else in it changes" {
  for (from, to, mend) in breaches {
    expect read_saved(altered(from, to)) == read_file(altered(from, mend))
  }
}

test "other damage is neither opened nor mended" {
  for (from, to) in [
    (`"needs":[1,2]`, `"needs":[1,9]`),
    (`"id":2,`, `"id":1,`),
    (`"next_id":6`, `"next_id":5`),
    (`"price":30.00`, `"price":10.00`),
    (`"budget":30.00`, `"budget":-30.00`),
    (`"plans"`, `"plants"`),
    (`"cushion":20`, `"cushion":51`),
    (`"cushion":20`, `"cushion":-1`),
    (`"cushion":20`, `"cushion":7.5`),
    (`"cushion":20`, `"cushion":null`),
    (`"cushion":20`, `"cushion":"20"`),
    (`"middle":true`, `"middle":"yes"`),
  ] {
    expect read_file(altered(from, to)) fails Refusal.not_a_study
    expect read_saved(altered(from, to)) is none
  }
}

type Spelling = blank | plain | capitals | numbered | unnamed

table spelled(spelling: Spelling) -> Str {
  :blank    => " "
  :plain    => "Chat"
  :capitals => "CHAT"
  :numbered => "chat 2"
  :unnamed  => "Unnamed feature"
}

test "whatever the names were, the mended study earns the same" (spellings: [Spelling; 6]) {
  var text = json.encode(sample())
  for at, name in ["Starter", "Team", "Business", "SSO", "API", "SSO 2"] {
    text = text.replace("\"{name}\"", "\"{spelled(spellings[at])}\"")
  }

  study = read_saved(text) else panic("any names can be mended")
  expect earnings(study) == 130 and study.verdicts == sample().verdicts
}

test "a new feature isn't put off because a file had put off its id" {
  text = altered(`"postponed":[4]`, `"postponed":[6,4]`)
  expect read_saved(text) == sample()
  var study = read_file(text)
  study.add_feature("Chat", "")
  expect study.postponed == [id_of(study, "SSO 2")]
}

test "a file that has no ids left to give isn't opened" {
  expect read_file(
    altered(`"next_id":6`, "\"next_id\":{Int.max_value()}")
  ) fails Refusal.not_a_study
}

test "names that only look alike, or look blank, are neither refused nor mended" {
  for name in ["SSO  2", "SSO\u{a0}2", "SSO\u{200b}", "\u{200b}"] {
    text = altered(`"API"`, "\"{name}\"")
    study = read_file(text)
    expect json.encode(study) == text and read_saved(text) == study
    expect read_saved(text.replace(`"needs":[1,2]`, `"needs":[1,2,1]`)) == study
  }
}
