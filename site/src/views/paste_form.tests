import test_tabs { css, open_tab }
import ./helpers {
  add_interview, add_notes, needs_of, open_with_notes, paste_notes, place_all, revenue_on_queue,
  save_from_another_tab, saved_study, saved_text,
}

with test_tabs

test "pasted notes are checked as they're typed, and added as one step" {
  tab = open_tab("/")
  tab.click("Interviews")
  tab.click("Paste notes")
  expect tab.is_disabled("Add them")
  tab.type(css("#notes"), "Ada, 500, Kiosk, time clock\nBo, 1,200")
  expect tab.has_text(css(".reading"), "Line 2 has a number for a need")
    and tab.is_disabled("Add them")
  tab.type(css("#notes"), "Ada, 500, Kiosk, time clock\nBo, 1200, kiosk")
  expect tab.texts(css(".reading")) == ["Adds Ada and Bo, with 1 new feature."]
  tab.click("Add them")
  expect tab.texts(css(".who b"))[..3] == ["Bo", "Ada", "Ingrid"] and tab.is_visible("13 features")
  tab.click("Undo")
  expect tab.is_visible("12 interviews") and tab.is_visible("12 features")
}

test "notes that are pasted again add only the new lines" {
  notes = "Ada, 250, SSO, Export\nBo, 40, Export"
  tab = open_with_notes(notes)
  place_all(tab, [("SSO", "Business"), ("Export", "Starter")])
  expect revenue_on_queue(tab) == "$228"

  paste_notes(tab, notes)
  expect tab.is_disabled("Add them")
  expect tab.texts(css(".reading p"))
    == ["Adds nobody.", "2 lines repeat someone, so Ada and Bo are left out."]
  tab.click("Cancel")

  paste_notes(tab, "ada, $250.00, export, sso\nBo, 40, Export\nCy, 90, Export\nCy, 90, Export")
  expect tab.texts(css(".reading p"))
    == ["Adds Cy, with 0 new features.", "3 lines repeat someone, so ada, Bo and Cy are left out."]
  tab.click("Add them")
  expect tab.texts(css(".who b")) == ["Ada", "Cy", "Bo"] and tab.is_visible("Added 1 interview.")
  expect revenue_on_queue(tab) == "$257" and tab.texts(css(".news b")) == ["Added Cy."]
  tab.click("Undo")
  expect revenue_on_queue(tab) == "$228"
}

test "a line that shares only a name is pointed out, and added" {
  tab = open_with_notes("Ada, 250, SSO")
  paste_notes(tab, "Ada, 90, SSO")
  expect tab.texts(css(".reading p")) == [
    "Adds Ada, with 0 new features.",
    "There's already someone called Ada, with another budget or other needs. This one is added too.",
  ]
  tab.click("Add them")
  place_all(tab, [("SSO", "Team")])
  expect revenue_on_queue(tab) == "$158"
}

test "everyone who's left out or shares a name is named, and the interview form adds anyone" {
  names = ["Ada", "Bo", "Cy", "Di", "Ed"]
  notes = names.map(name => "{name}, 50").join("\n")
  tab = open_with_notes(notes)
  paste_notes(tab, "{notes}\n{notes.replace("50", "60")}")
  expect tab.texts(css(".reading p")) == [
    "Adds Ada, Bo, Cy and 2 others, with 0 new features.",
    "There are already people called Ada, Bo, Cy, Di and Ed, with other budgets or needs. These are added too.",
    "5 lines repeat someone, so Ada, Bo, Cy, Di and Ed are left out.",
  ]
  tab.click("Cancel")
  add_interview(tab, "Ada", "50")
  expect tab.is_visible("6 interviews")
}

test "two tabs that paste the same notes add them once" {
  tab = open_with_notes("Ada, 250, SSO")
  before = saved_text(tab)
  add_notes(tab, "Bo, 40")
  with_bo = saved_text(tab)

  // This tab is asleep while the other adds Bo, so it still offers to.
  save_from_another_tab(tab, before)
  paste_notes(tab, "Bo, 40\nCy, 90")
  save_from_another_tab(tab, with_bo, is_heard: false)
  tab.click("Add them")
  expect saved_text(tab) == with_bo and tab.has_text(css("dialog"), "nothing was added")
  expect tab.texts(css(".reading p"))
    == ["Adds Cy, with 0 new features.", "1 line repeats someone, so Bo is left out."]
  tab.click("Add them")
  expect tab.texts(css(".who b")) == ["Ada", "Cy", "Bo"]
}

test "notes go by the features that another tab adds, and are refused once if it renames one" {
  tab = open_with_notes("Ada, 250, SSO")
  other = open_tab("/")
  paste_notes(tab, "Bo\t90\tSSO\tRoles, teams")
  expect tab.texts(css(".reading")) == ["Adds Bo, with 2 new features."]
  other.click("Interviews")
  for (opener, name) in [("Add a feature", "Roles, teams"), ("Edit SSO", "Single sign-on")] {
    other.click(opener)
    other.type("Name", name)
    other.click("Save")
  }

  tab.click("Add them")
  expect tab.has_text(css("dialog"), "nothing was added") and other.is_visible("1 interview")
  expect tab.texts(css(".reading")) == ["Adds Bo, with 1 new feature."]
  tab.click("Add them")
  expect tab.texts(css(".tag"))[1..] == ["SSO undecided", "Roles, teams undecided"]
}

test "a grid's ticks are needs for the features that head their columns" {
  rows = "Ada, 250, Yes, no, Export\nBo, 90, FALSE, x,"
  for gap in [",", "\t"] {
    tab = open_tab("/", browser: if gap == "," { "typed" } else { "copied" })
    tab.click("Use your own interviews")
    paste_notes(tab, rows.replace(",", gap))
    expect tab.is_disabled("Add them")
    expect tab.texts(css(".reading"))
      == [`Line 1 has "Yes" with no heading above it. Start with a row such as Name, Budget, SSO.`]
    tab.type(css("#notes"), "Name, Budget, SSO, Audit log, Other\n{rows}".replace(",", gap))
    tab.click("Add them")
    expect tab.is_visible("3 features")
    expect tab.texts(css(".tag")) == ["SSO undecided", "Export undecided", "Audit log undecided"]
    place_all(tab, [("SSO", "Business"), ("Audit log", "Team"), ("Export", "Team")])
    expect revenue_on_queue(tab) == "$278"
  }
}

test "a grid of ✓, -, 1, 0, none and N/A is read as Yes and No, and a ? refuses its line" {
  set_time_limit(120s)
  rows = "Ada, 250, ✓, -\nBo, 90, 0, 1\nCy, 40, none, N/A"
  grid = "Name, Budget, SSO, API\n{rows}"
  for at, gap in [", ", "\t", ","] {
    tab = open_tab("/", browser: "browser {at}")
    tab.click("Use your own interviews")
    for (notes, refusal) in [
      (
        rows,
        `Line 1 has "✓" with no heading above it. Start with a row such as Name, Budget, SSO.`,
      ),
      (
        grid.replace("1", "?"),
        `Line 3 has "?", which has no letter or digit. Write Yes, No or a need there.`,
      ),
    ] {
      paste_notes(tab, notes.replace(", ", gap))
      expect tab.texts(css(".reading")) == [refusal] and tab.is_disabled("Add them")
      tab.click("Cancel")
    }

    add_notes(tab, grid.replace(", ", gap))
    expect tab.is_visible("2 features")
    place_all(tab, [("SSO", "Business"), ("API", "Team")])
    expect revenue_on_queue(tab) == "$307"
    tab.click("Interviews")
    expect tab.texts(css(".tags")) == ["SSO Business", "API Team", ""]
  }
}

test "the buttons stay in sight on a phone when sixty lines are left out" {
  set_time_limit(120s)
  notes = List.filled_by(60, n => "Alexandra {n}, 50, SSO").join("\n")
  tab = open_with_notes(notes)
  tab.resize(360, 640)
  paste_notes(tab, "{notes}\nZoe, 50")
  (button, dialog) = (tab.bounding_box("Add them"), tab.bounding_box(css("dialog")))
  expect button.y + button.height <= dialog.y + dialog.height <= 640.0
}

test "a stray quotation mark, or a digit straight after the budget's comma, adds nobody" {
  tab = open_tab("/")
  tab.click("Use your own interviews")
  for (notes, refusal) in [
    ("Ada, 250, SSO\nBo, 40, a \"b\"", "Line 2 has a stray quotation mark."),
    (
      "Ada, 250, Up to 1,000 users\n\nBo,50,2FA",
      "Line 3 has a digit straight after a comma. Write the amount without a comma, or put a space before the need.",
    ),
  ] {
    paste_notes(tab, notes)
    expect tab.texts(css(".reading")) == [refusal] and tab.is_disabled("Add them")
    tab.click("Cancel")
    expect tab.is_visible("0 interviews")
  }
}

test "a grid's name, budget or heading keeps a comma that's in quotes" {
  tab = open_with_notes(
    [`Name,Budget,"Up to 1,000 users",SSO`, `"Lee, Inc.","1,200",1,0`, "Bo,49,0,1"].join("\n")
  )
  expect tab.is_visible("2 features")
  expect saved_study(tab).prospects.map(prospect => "{prospect.name} {prospect.budget}")
    == ["Lee, Inc. 1200.00", "Bo 49.00"]
  expect tab.texts(css("tbody tr"))[0].starts_with("Lee, Inc. $1,200 ")
  expect needs_of(tab, "Lee, Inc.") == ["Up to 1,000 users undecided"]
  expect needs_of(tab, "Bo") == ["SSO undecided"]
}
