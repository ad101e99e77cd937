import ./helpers { Numbered }

test "typed lines are read, with or without needs" {
  expect read_interviews("Ada, $120, SSO, Audit log; API\n\n Bo ,9.50\n") == [
    Interview { name: "Ada", budget: 120, needs: ["SSO", "Audit log", "API"] },
    Interview { name: "Bo", budget: 9.50, needs: [] },
  ]
}

test "a spreadsheet's rows are read, without their heading" {
  expect read_interviews("Name\tBudget\tNeeds\r\nLee, Inc.\t$1,200\tSSO, API\t\r\n\t\t\r\n")
    == [Interview { name: "Lee, Inc.", budget: 1200, needs: ["SSO", "API"] }]
}

test "a line that can't be trusted is refused by its number" {
  for line in [
    "Bo",
    "Bo, lots, SSO",
    "Bo, -5",
    "Bo, 1,200, SSO",
    "Bo, 2000000",
    ", 50",
    `Bo, 5, a "b"`,
  ] {
    expect read_interviews("Ada, 50\n\n{line}") fails BadLine { line: 3, .. }
  }
}

expect read_interviews("Ada, unsure, SSO") fails BadLine { line: 1, .. }
expect read_interviews("Ada\t49,50") fails BadLine { line: 1, .. }
expect read_interviews("").is_empty()

test "no text makes the reader panic" (text: Text) {
  _ = read_interviews(text) catch _ {}
}

test "an amount that can't be read for certain is refused, and not taken for another" {
  for line in ["Ada, $1,200 a month, SSO", "Ada, 49,50€, SSO", "Ada\t1.200\tSSO", "Ada\t0,500"] {
    expect read_interviews(line) fails BadLine { line: 1, .. }
  }
}

table Notation | thousands: Str | point: Str {
  plain        | ""             | "."
  american     | ","            | "."
  german       | "."            | ","
  french       | " "            | ","
}

table Unit | before: Str | after: Str {
  bare     | ""          | ""
  dollar   | "$"         | ""
  euro     | ""          | "€"
  code     | ""          | "USD"
  monthly  | "$"         | "/mo"
  in_words | "$"         | " a month"
}

table Gap | text: Str {
  comma   | ","
  spaced  | ", "
  tab     | "\t"
}

type Whole = Int where 0 <= it <= 999_999
type Cents = Int where 0 <= it <= 99

test "however an amount is written, it's read as that amount or refused" (
  whole: Whole,
  cents: Cents?,
  notation: Notation,
  unit: Unit,
  gap: Gap,
) {
  fraction = cents.map(it => "{notation.point}{it.zero_pad(2)}") else ""
  digits = "{whole.with_commas().replace(",", notation.thousands)}{fraction}"
  line = ["Ada", "{unit.before}{digits}{unit.after}", "SSO"].join(gap.text)
  found = read_interviews(line) catch _ {
    is_usual = notation == :plain or (notation == :american and gap == :tab)
    expect not (is_usual and unit is :bare | :dollar)
    return
  }

  budget = Money.units(whole * 100 + (cents else 0))
  expect found == [Interview { name: "Ada", budget, needs: ["SSO"] }]
}

test "a need may begin with a digit, after a space or a tab" {
  for line in ["Ada, 50, 2FA", "Ada\t50\t2FA"] {
    expect read_interviews(line) == [Interview { name: "Ada", budget: 50, needs: ["2FA"] }]
  }
}

test "needs on separate lines of a spreadsheet's cell are separate needs" {
  expect read_interviews("Ada\t50\t\"SSO\nAudit log\"")
    == [Interview { name: "Ada", budget: 50, needs: ["SSO", "Audit log"] }]
}

table Divider | text: Str {
  comma       | ", "
  semicolon   | ";"
  line        | "\n"
  windows     | "\r\n"
  next_cell   | "\"\t\""
}

test "needs are divided wherever the interview form would divide them" (dividers: List<Divider>) {
  needs = List.filled_by(dividers.size, n => Name("Need {n}"))
  cell = List.filled_by(needs.size, n => "{needs[n]}{dividers[n].text}").join("")
  expect read_interviews("Ada\t50\t\"{cell}\"") == [Interview { name: "Ada", budget: 50, needs }]
}

table Cell    | text: Str   | is_tick: Bool {
  yes         | "Yes"       | true
  y           | "Y"         | true
  x           | "x"         | true
  is_true     | "TRUE"      | true
  no          | "No"        | false
  n           | "N"         | false
  is_false    | "FALSE"     | false
  blank       | ""          | false
  remark      | "Yes soon"  | false
  check       | "✓"         | true
  heavy_check | "✔"         | true
  emoji_check | "✔\u{fe0f}" | true
  boxed_check | "✅"        | true
  one         | "1"         | true
  cross       | "✗"         | false
  red_cross   | "❌"        | false
  hyphen      | "-"         | false
  en_dash     | "–"         | false
  em_dash     | "—"         | false
  zero        | "0"         | false
  nothing     | "none"      | false
  unasked     | "N/A"       | false
}

type Casing = as_is | lower | upper | padded

fn cased(text: Str, casing: Casing) -> Text {
  match casing {
    :as_is => text
    :lower => text.lower_ascii()
    :upper => text.upper_ascii()
    :padded => "\u{a0}{text}\u{200b}"
  }
}

data Column { has_heading: Bool, cell: Cell, casing: Casing }

test "a tick means its column's heading, a cross means nothing, and each has to have a heading" (
  columns: List<Column>,
  gap: Gap,
) {
  var top: List<Text> = ["Name", "Budget"], row: List<Text> = ["Ada", "50"]
  var needs = List<Name>(), is_clear = true
  for at, column in columns {
    top.push(if column.has_heading { "Feature  {at}" } else { "" })
    row.push(cased(column.cell.text, column.casing))
    if column.cell is not :blank | :remark and not column.has_heading { is_clear = false }
    if column.cell.is_tick { needs.push("Feature {at}") }
    if column.cell == :remark {
      needs.push(
        if column.casing == :padded { "Yes soon" } else { cased("Yes soon", column.casing) }
      )
    }
  }

  // A typed row of headings stops at its last one.
  while top.last() == "" { _ = top.pop() }
  text = "{top.join(gap.text)}\n{row.join(gap.text)}"
  if is_clear {
    expect read_interviews(text) == [Interview { name: "Ada", budget: 50, needs }]
  } else {
    expect read_interviews(text) fails BadLine { line: 2, .. }
  }
}

test "a heading is one feature, and only a cell after the budget can be a tick" {
  expect read_interviews("Who\tPays\t\"Roles, teams\nand groups\"\tX\nY\t50\tx\tx\nNo\t9\tn") == [
    Interview { name: "Y", budget: 50, needs: ["Roles, teams and groups", "X"] },
    Interview { name: "No", budget: 9, needs: [] },
  ]
}

// Punctuation, arrows, dingbats and emoji, which is where a grid's other marks come from.
const symbol_blocks = [
  (0x21, 0x7f), (0x2010, 0x2028), (0x2190, 0x2200), (0x25a0, 0x27c0), (0x1f440, 0x1f450),
]

test "no symbol becomes a feature, and one that isn't a tick or a cross refuses its line" (
  gap: Gap,
) {
  for (first, end) in symbol_blocks {
    for code in first..end {
      symbol = Char.of(code) else panic("it's a character")
      if symbol is 'a'..='z' | 'A'..='Z' | '0'..='9' | '"' | ',' { continue }
      for cell in ["{symbol}", "{symbol} {symbol}"] {
        text = "Name, Budget, SSO\nAda, 50, {cell}".replace(", ", gap.text)
        if Cell.all.first_where(mark => mark.text == cell) is some(mark) {
          expect read_interviews(text)[0].needs == if mark.is_tick { ["SSO"] } else { [] }
        } else {
          expect read_interviews(text) fails BadLine { line: 2, .. }
        }
      }
    }
  }
}

test "a cell with a letter or a digit of any script is still a need" {
  for need in ["C++", "24/7", "#1", "導出", "٢"] {
    expect read_interviews("Ada, 50, {need}")
      == [Interview { name: "Ada", budget: 50, needs: [need] }]
  }
}

test "a number's commas don't end a need or a heading, and every other comma does" (
  names: List<Numbered>,
  gap: Gap,
) {
  needs = names.map(name => Name(name.text))
  row = needs.join(gap.text)
  ticked = needs.map(_ => Text("1")).join(gap.text)
  start = "Ada{gap.text}50{gap.text} "
  grid = "Name{gap.text}Budget in 1,000s{gap.text}{row}\n{start}{ticked}"
  for text in ["{start}{row}", "Ada\t50\t{needs.join(",")}", grid] {
    expect read_interviews(text) == [Interview { name: "Ada", budget: 50, needs }]
  }
}

test "three digits after a comma are a cell of their own beside a quote, a name or a budget" {
  for line in [`Agent 7,250,"Tier 1",100 seats`, `Agent 7,250,Tier 1,"100 seats"`] {
    expect read_interviews(line)
      == [Interview { name: "Agent 7", budget: 250, needs: ["Tier 1", "100 seats"] }]
  }

  expect read_interviews(`Ada,"1,200",SSO`)[0].budget == 1200
  for line in [
    "Ada,50,100 seats",
    "Ada, 1,200,000, SSO",
    "Ada, 12, 1,200",
    "Ada\t12\t$1,200",
    "Customer, $1,200/mo, SSO",
    "Customer, about 1,200, SSO",
  ] {
    expect read_interviews(line) fails BadLine { line: 1, .. }
  }
}

fn needs_in(text: Str, names: [Str]) -> List<Name> {
  features = names.map(name => Feature { id: 1, name })
  read_interviews(text, features: features)[0].needs
}

test "a whole cell that's a feature's name or a heading is one need, unless it's a mark" {
  name = "Roles, teams; groups"
  expect needs_in("Bo\t9\tROLES,  teams; groups\t2024", [name, "2024"])
    == ["ROLES, teams; groups", "2024"]
  expect needs_in("Bo,9,\"{name}\"", [name]) == [name]
  expect needs_in("Name\tBudget\t{name}\tOther\nBo\t9\t\t{name}", []) == [name]
  expect needs_in("Name, Budget, SSO, API\nBo, 9, ✓, None", ["✓", "None"]) == ["SSO"]
  expect needs_in("Bo, 9, ?", ["?"]) fails BadLine { line: 1, .. }
  expect needs_in("Cy, 1,200, SSO", ["200"]) fails BadLine { line: 1, .. }

  // This is the rule's limit.
  for text in ["Bo\t9\t{name}, SSO", "Bo, 9, {name}, SSO"] {
    expect needs_in(text, [name]) == ["Roles", "teams", "groups", "SSO"]
  }
}

fn refusal_of(text: Str) -> Text {
  _ = read_interviews(text) catch bad { return "Line {bad.line} {bad.problem}" }
  ""
}

test "of several problems, the first from the top and then from the left is the one that's given" {
  for (text, start) in [
    ("Ada, lots\nBo, 5, a \"b\"", "Line 1 needs an amount"),
    (", lots, ?", "Line 1 has no name"),
    ("Ada, lots,2FA", "Line 1 needs an amount"),
    ("Ada, 1,200, Yes", "Line 1 has a number for a need"),
    ("Ada, 50, Yes, 200", `Line 1 has "Yes" with no heading`),
    ("Ada, 50, ?, 200", `Line 1 has "?", which has no letter`),
    // A budget that may have been cut is only refused if nothing else in its line is.
    ("Ada,50,2FA,?", `Line 1 has "?", which has no letter`),
    ("Ada,50,\"2FA\"\nBo", "Line 1 has a digit straight after a comma"),
  ] {
    expect refusal_of(text).starts_with(start)
  }
}

test "a number's comma is still found after blank rows, and after commas in quotes" {
  text = ",,\n\n\"Lee, Inc.\",\"1,200\",\"SSO,\nAPI\",Tier 1,200 seats\nBo,9,Tier 1, 200 seats"
  expect read_interviews(text) == [
    Interview { name: "Lee, Inc.", budget: 1200, needs: ["SSO", "API", "Tier 1,200 seats"] },
    Interview { name: "Bo", budget: 9, needs: ["Tier 1", "200 seats"] },
  ]
}
