// Names that differ only in spaces that nobody can see.
import test_tabs { css, open_tab }
import ./views/helpers {
  add_notes, choose_file, needs_label, open_with_notes, paste_notes, save_from_another_tab,
  saved_text, shown_revenue,
}

with test_tabs

test "a need is one feature, whatever spaces it was pasted with" {
  tab = open_with_notes(
    "Ada, 250, Audit log\nBo, 90, Audit  log\nCy, 90, Audit\u{a0}log\nDi, 90, Audit log\u{200b}"
  )
  expect tab.texts(css(".features li")) == ["Audit log Needed by 4"]
}

test "a zero-width space isn't a name" {
  tab = open_with_notes("Ada, 250, Audit log")
  paste_notes(tab, "\u{200b}, 90, Audit log")
  expect tab.texts(css(".reading")) == ["Line 1 has no name."] and tab.is_disabled("Add them")
}

// The page saved this while names that only looked alike were two names.
const older_file = `{"plans":{"low":{"name":"Starter","price":29.00},"middle":{"name":"Team","price":79.00},"top":{"name":"Business","price":199.00}},"features":[{"id":1,"name":"Audit log","summary":""},{"id":3,"name":"Audit  log","summary":""}],"prospects":[{"id":2,"name":"Ada","company":"","quote":"","budget":250.00,"needs":[1]},{"id":4,"name":"Bo","company":"","quote":"","budget":90.00,"needs":[3]}],"verdicts":[[1,"top"],[3,"middle"]],"postponed":[],"next_id":5}`

const spellings = ["Audit log", "Audit  log", "Audit\u{a0}log", "\u{200b}Audit \u{200b} log"]

// An older study gains the usual cushion, and nothing kept, when it's next saved.
fn saved_anew(older: Str) -> Text {
  added = `"cushion":10,"kept":{"low":false,"middle":false,"top":false}`
  older.replace(`"next_id":5`, "\"next_id\":5,{added}")
}

// A name that's taken is refused, except as a need, where it stands for that feature.
table Field | screen: Str  | opener: Str     | target: Str         | refusal: Str {
  need      | "Interviews" | "Edit Bo"       | "Won't buy without" | ""
  newcomer  | "Interviews" | "Add a feature" | "Name"              | "There's already a feature with that name."
  rename    | "Interviews" | "Edit Export"   | "Name"              | "There's already a feature with that name."
  plan      | "Queue"      | "Edit Team"     | "Plan 2"            | "Give each plan a name of its own."
}

test "no form gives a second feature or plan a name that looks like the first's" {
  set_time_limit(120s)
  tab = open_tab("/")
  var wrong = List<Text>()
  for at, held in spellings {
    start = older_file
      .replace("Audit  log", "Export")
      .replace("Audit log", held)
      .replace("Business", held)
    typed = spellings[(at + 1) % spellings.size]
    for field in Field.all {
      save_from_another_tab(tab, start)
      tab.click(field.screen)
      tab.click(field.opener)
      tab.type(field.target, typed)
      if tab.is_enabled("Save") { tab.click("Save") }
      is_right = if field == :need {
        saved_text(tab) == saved_anew(start.replace("[3]", "[3,1]"))
      } else {
        saved_text(tab) == start and tab.is_visible(field.refusal)
      }

      if not is_right { wrong.push("{field.name} {at}") }
      if tab.is_visible("Cancel") { tab.click("Cancel") }
    }

    save_from_another_tab(tab, start)
    add_notes(tab, "Cy, 500, {typed}")
    if not tab.is_visible("2 features") { wrong.push("paste {at}") }
  }

  expect wrong == []
}

test "every form keeps a name as it looks" {
  tab = open_tab("/")
  for (screen, opener, target, word) in [
    ("Interviews", "Edit Wen", "Name", "prospect"),
    ("Interviews", "Edit Rosa", "Won't buy without", "need"),
    ("Interviews", "Add a feature", "Name", "feature"),
    ("Interviews", "Edit Audit log", "Name", "log"),
    ("Queue", "Edit Team", "Plan 2", "plan"),
  ] {
    tab.click(screen)
    tab.click(opener)
    tab.type(target, "My \u{a0}{word}\u{200b}")
    tab.click("Save")
    expect saved_text(tab).contains("\"My {word}\"")
  }
}

test "an older file opens with both of its look-alike features, and Bo keeps his" {
  tab = open_tab("/")
  tab.click("Interviews")
  choose_file(tab, older_file)
  expect tab.is_visible("2 features")
  tab.click("Edit Bo")
  tab.click("Save")
  expect tab.texts(css(".stance")) == ["Takes Business", "Takes Team"]
  tab.click("Result")
  expect shown_revenue(tab) == "$278"
}

test "editing an older study's interview or feature keeps its look-alikes apart" {
  tab = open_tab("/")
  save_from_another_tab(tab, older_file.replace(`"needs":[3]`, `"needs":[3,1]`))
  tab.click("Interviews")
  tab.click("Edit Bo")
  tab.type(needs_label, "Chat")
  tab.click("Save")
  expect saved_text(tab).contains(`"needs":[3,1,5]`)
  tab.click(css(".features li:first-child button"))
  tab.type("What it does", "A record.")
  tab.click("Save")
  expect saved_text(tab).contains(`"name":"Audit  log","summary":"A record."`)
}

test "the notes that an older study was made from are still repeats" {
  tab = open_tab("/")
  save_from_another_tab(tab, older_file)
  paste_notes(tab, "Ada, 250, Audit log\nBo, 90, Audit  log")
  expect tab.has_text(css(".reading"), "Ada and Bo are left out") and tab.is_disabled("Add them")
}

test "an older study opens as it was, and no form changes a name that's left alone" {
  set_time_limit(120s)
  tab = open_tab("/")
  for name in spellings[1..] + ["\u{200b}"] {
    // A feature, a prospect and a plan have that name, beside one of each that's plainly spelled.
    start = older_file
      .replace("Audit  log", name)
      .replace("Bo", name)
      .replace("Team", name)
      .replace("Ada", "Audit log")
      .replace("Business", "Audit log")
    save_from_another_tab(tab, start)
    tab.reload()
    for (screen, opener) in [
      ("Interviews", css("tbody tr:first-child button")),
      ("Interviews", css("tbody tr:last-child button")),
      ("Interviews", css(".features li:first-child button")),
      ("Interviews", css(".features li:last-child button")),
      ("Queue", "Edit Starter"),
    ] {
      tab.click(screen)
      tab.click(opener)
      tab.click("Save")
      expect tab.count(css("dialog")) == 0 and saved_text(tab) == start
    }

    expect shown_revenue(tab) == "$278"
  }
}
