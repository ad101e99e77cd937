expect read_name(" Single sign-on\u{a0}") == "Single sign-on"
expect ["", " \t", "\u{a0}\u{feff}"].all(typed => read_name(typed) is none)

expect is_same_name("Team", " TEAM ") and is_same_name("Caf\u{e9}", "Cafe\u{301}")
expect not is_same_name("Team", "Teams") and not is_same_name("Cafe", "Caf\u{e9}")

table Gap  | text: Str {
  space    | " "
  no_break | "\u{a0}"
  narrow   | "\u{202f}"
  tab      | "\t"
}

table Unseen | text: Str {
  nothing    | ""
  zero_width | "\u{200b}"
  joiner     | "\u{2060}"
  order_mark | "\u{feff}"
}

fn spaces(run: [(Gap, Unseen)]) -> Text {
  run.map(((gap, unseen)) => "{gap.text}{unseen.text}").join("")
}

test "a name is read as it looks, whatever spaces it was typed with" (
  around: List<(Gap, Unseen)>,
  gap: Gap,
  wider: List<(Gap, Unseen)>,
  unseen: Unseen,
) {
  edge = "{unseen.text}{spaces(around)}"
  expect read_name("{edge}Au{unseen.text}dit{gap.text}{spaces(wider)}log{edge}") == "Audit log"
  expect read_name(edge) is none
}

// These join or part what's drawn, in an emoji and in Persian.
expect ["👩\u{200d}💻", "می\u{200c}رود"].all(name => read_name(name) == name)
