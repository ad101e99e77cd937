// What all the forms have to do, so that nobody's work is lost.
import test_tabs { BrowserTab, css, open_tab }
import ./views/helpers { look_away, needs_label, save_from_another_tab, saved_text }

with test_tabs

test "saving an interview doesn't undo what another tab has changed in it" {
  (one, other) = (open_tab("/"), open_tab("/"))
  for tab in [one, other] {
    tab.click("Interviews")
    tab.click("Edit Wen")
  }

  other.type("Monthly budget, $", "500")
  other.click("Save")
  one.type("Company", "Silver Wok")
  one.click("Save")
  expect other.texts(css("tbody tr"))[0].starts_with("Wen Golden Wok $500")
}

table Form  | screen: Str  | opener: Str               | field: Str     | button: Str {
  interview | "Interviews" | "Edit Wen"                | "Company"      | "Save"
  dismissal | "Interviews" | "Edit Wen"                | "Company"      | "Remove"
  feature   | "Interviews" | "Edit Multiple locations" | "What it does" | "Save"
  deletion  | "Interviews" | "Edit Multiple locations" | "What it does" | "Remove"
  plans     | "Queue"      | "Edit Team"               | "Plan 1"       | "Save"
}

// Each is another tab's change to the saved text, and the forms that were showing what it changed.
const outside_changes: List<(Text, Text, List<Form>)> = [
  (`"budget":140.00`, `"budget":500.00`, [:interview, :dismissal]),
  (`"Wen"`, `"A stranger"`, [:interview, :dismissal]),
  (`"Multiple locations"`, `"Any site"`, [:interview, :dismissal, :feature, :deletion]),
  ("runs several sites", "runs every site", [:feature, :deletion]),
  (`"price":199.00`, `"price":250.00`, [:plans]),
  (`"Rosa"`, `"Rosalind"`, []),
]

test "a form saves only if what it showed is unchanged, and otherwise keeps what was typed" {
  set_time_limit(120s)
  tab = open_tab("/")
  tab.press("3")
  start = saved_text(tab)
  var wrong = List<Text>()
  for form in Form.all {
    tab.click(form.screen)
    for at, (from, to, showing) in outside_changes {
      save_from_another_tab(tab, start)
      tab.click(form.opener)
      tab.type(form.field, "Typed here")
      newer = start.replace(from, to)
      save_from_another_tab(tab, newer, is_heard: at % 2 == 0)
      tab.click(form.button)
      saved = saved_text(tab)
      is_open = tab.count(css("dialog")) == 1
      is_right = if showing.has(form) {
        saved == newer
          and is_open
          and tab.value(form.field) == "Typed here"
          and tab.has_text(css("dialog"), "Another tab has changed")
      } else {
        not is_open and saved != newer and saved.contains(to)
      }

      if not is_right { wrong.push("{form.name} after {to}") }
      if is_open { tab.click("Cancel") }
    }
  }

  expect wrong == []
}

test "Escape in the list of needs doesn't throw the interview away" {
  tab = open_tab("/")
  tab.click("Interviews")
  tab.click("Add an interview")
  tab.type("In their words", "Notes from an hour's call.")
  tab.type(needs_label, "Kiosk")
  tab.press("escape")
  expect tab.has_text(css("body"), "Discard what you've typed?")
  tab.click("Keep editing")
  expect tab.value("In their words") == "Notes from an hour's call."
}

// Every form, with its screen and each of its fields.
const fields_by_form: List<(Text, Text, List<Text>)> = [
  ("Interviews", "Add an interview", ["Name", "Monthly budget, $"]),
  (
    "Interviews",
    "Edit Wen",
    ["Name", "Monthly budget, $", "Won't buy without", "Company", "In their words"],
  ),
  ("Interviews", "Paste notes", [css("#notes")]),
  ("Interviews", "Add a feature", ["Name"]),
  ("Interviews", "Edit Audit log", ["Name", "What it does"]),
  ("Queue", "Edit Team", ["Plan 1", "Price 3"]),
]

type Exit = escape | click_outside | reload

// Returns whether that dropped the form without a question.
fn leaves_quietly(tab: BrowserTab, exit: Exit) -> Bool {
  asked = tab.browser_messages().size
  match exit {
    :escape => tab.press("escape")
    :click_outside => {
      tab.point_at(css("dialog"), -40.0, 10.0)
      tab.pointer_down()
      tab.pointer_up()
    }
    :reload => tab.reload()
  }

  is_quiet = tab.count(css("dialog")) == 0 and tab.browser_messages().size == asked
  if tab.is_visible("Discard") {
    tab.click("Discard")
  } else if tab.is_visible("Cancel") {
    tab.click("Cancel")
  }

  expect tab.count(css("dialog")) == 0 and tab.is_disabled("Undo")
  is_quiet
}

test "a form is only left without a question by Cancel, or if nothing was typed" {
  set_time_limit(180s)
  tab = open_tab("/")
  var lost = List<Text>()
  for (screen, opener, fields) in fields_by_form {
    for exit in Exit.all {
      for field in fields {
        tab.click(screen)
        tab.click(opener)
        tab.type(field, "777")
        tab.focus("Cancel")
        if leaves_quietly(tab, exit) { lost.push("{opener}, {field}: {exit.name}") }
      }

      if exit == :click_outside { continue }
      tab.click(screen)
      tab.click(opener)
      expect leaves_quietly(tab, exit)
    }
  }

  expect lost == []
}

test "words in the field that has the focus outlast another tab, and aren't dropped unasked" {
  set_time_limit(180s)
  tab = open_tab("/")
  var lost = List<Text>()
  for (screen, opener, fields) in fields_by_form {
    for field in fields {
      for exit in [Exit.escape, Exit.reload] {
        tab.click(screen)
        tab.click(opener)
        tab.type(field, "777")
        if exit == :escape { look_away(tab, field) }
        if tab.value(field) != "777" { lost.push("{opener}, {field}: another tab") }
        if leaves_quietly(tab, exit) { lost.push("{opener}, {field}: {exit.name}") }
      }
    }
  }

  expect lost == []
}
