import ./helpers { Numbered, study_of }

// What Save takes after these keys, typed one at a time.
fn needs_after(study: Study, keys: Str) -> List<Name> {
  var draft = NeedsDraft([])
  for key in keys.chars { draft.set_typed(study, "{draft.typed}{key}") }
  draft.needs().map(need => need.name)
}

table Scrap | text: Str {
  word      | "Roles"
  accented  | "e\u{301}"
  digit     | "1"
  zeros     | "000"
  space     | " "
  comma     | ","
  semicolon | ";"
  quote     | "\""
}

// The form for features takes 60 characters.
type Spelling = List<Scrap> where it.size <= 12
type Spellings = List<Spelling> where it.size <= 8

test "typing a feature's name gives that feature, in any case and whatever else is listed" (
  spellings: Spellings,
) {
  var study = study_of([])
  for scraps in spellings {
    name = read_name(scraps.map(scrap => scrap.text).join("")) else continue
    if study.feature_named(name) is none { study.add_feature(name, "") }
  }

  for feature in study.features {
    expect needs_after(study, feature.name) == [feature.name]
    expect needs_after(study, feature.name.upper_ascii()) == [feature.name]
  }
}

test "a number's commas don't end a typed need, and every other comma or semicolon does" (
  names: List<Numbered>,
) {
  needs = names.map(name => Name(name.text))
  for divider in [",", ", ", ";"] {
    expect needs_after(study_of([]), needs.join(divider)) == Set.of(needs).keys()
  }
}
