// How needs are entered, under "Won't buy without".
import test_tabs { BrowserTab, css, open_tab, role }
import ./helpers {
  add_notes, begin_interview, chips, look_away, needs_label, needs_of, open_finished_example,
  open_with_notes, paste_notes, place_all, press_keys, revenue_on_queue,
}

with test_tabs

fn suggestions(tab: BrowserTab) -> List<Text> { tab.texts(role(:option)) }

// Rosa needs Text reminders and Phone support.
fn edit_rosa() -> BrowserTab {
  tab = open_tab("/")
  tab.click("Interviews")
  tab.click("Edit Rosa")
  tab
}

test "a suggestion is taken by a click, and isn't offered twice" {
  tab = edit_rosa()
  tab.type(needs_label, "ex")
  expect suggestions(tab) == ["Payroll export"]
  tab.click(role(:option, "Payroll export"))
  expect chips(tab) == ["Text reminders", "Phone support", "Payroll export"]
  expect tab.value(needs_label) == "" and tab.is_focused(needs_label) and suggestions(tab) == []
  tab.type(needs_label, "ex")
  expect suggestions(tab) == []
}

test "a comma or a semicolon ends a need as it's typed, and nobody has a need twice" {
  tab = edit_rosa()
  tab.type(needs_label, "Audit log,phone SUPPORT;API access,time")
  expect chips(tab)[2..] == ["Audit log", "API access"] and suggestions(tab) == ["Time clock"]
  tab.click(role(:option, "Time clock"))
  expect chips(tab)[2..] == ["Audit log", "API access", "Time clock"]
}

test "a list that's pasted in the field is divided at its tabs and lines too, but not in quotes" {
  tab = edit_rosa()
  tab.type(needs_label, "Audit ")
  tab.paste(needs_label, "log\tAPI access\r\nTime clock, A \"big, red\" button")
  expect tab.value(needs_label) == ""
  tab.click("Save")
  expect tab.texts(css("tbody tr:last-child .tag"))[2..].map(tag => tag.replace(" undecided", ""))
    == ["Audit log", "API access", "Time clock", `A "big, red" button`]
}

test "a chip is corrected in its place, after a click or Backspace, and Escape puts it back" {
  tab = edit_rosa()
  tab.click("Text reminders")
  expect chips(tab) == ["Phone support"] and tab.value(needs_label) == "Text reminders"
  tab.type(needs_label, "Audit log")
  tab.press("enter")
  expect chips(tab) == ["Audit log", "Phone support"]
  tab.press("backspace")
  tab.press("backspace")
  expect chips(tab) == ["Audit log"] and tab.value(needs_label) == "Phone suppor"
  tab.press("escape")  // The first only closes the list.
  tab.press("escape")
  expect chips(tab) == ["Audit log", "Phone support"] and tab.value(needs_label) == ""
  expect not tab.has_text(css("body"), "Discard what you've typed?")

  // One that's been rubbed out is gone.
  tab.click("Audit log")
  tab.type(needs_label, "")
  tab.press("tab")
  expect chips(tab) == ["Phone support"]
}

test "a chip is removed by its ×, which the arrows reach and Tab skips" {
  tab = edit_rosa()
  tab.press_in(needs_label, "shift+tab")
  expect tab.is_focused("Monthly budget, $")
  tab.press_in(needs_label, "left")
  tab.press("left")
  expect tab.is_focused("Remove: Text reminders")
  tab.press("right")
  tab.press("right")
  expect tab.is_focused(needs_label)
  tab.press("left")
  tab.press("delete")
  expect chips(tab) == ["Text reminders"] and tab.is_focused(needs_label)
  tab.type(needs_label, "Audit log")
  tab.click("Remove: Text reminders")
  expect chips(tab) == ["Audit log"] and tab.is_focused(needs_label)
}

test "Save doesn't move away from a press while a typed need becomes a chip" {
  tab = edit_rosa()
  tab.resize(390, 800)
  tab.type(
    needs_label,
    "A need that is long enough to take several lines of its own on a small phone",
  )
  before = tab.bounding_box(css("dialog footer"))
  tab.hover("Save")
  tab.pointer_down()
  expect tab.bounding_box(css("dialog footer")) == before
  tab.pointer_up()
  expect tab.is_visible("13 features")
}

test "a long need wraps inside its chip on a phone" {
  tab = edit_rosa()
  tab.resize(390, 800)
  tab.type(needs_label, "{"W".repeat(70)};{"Many words ".repeat(7)};")
  expect chips(tab).size == 4 and not tab.overflows_horizontally(css("dialog, .chip"))
}

fn open_with_two_reports() -> BrowserTab {
  tab = open_with_notes("Ada, 250, Advanced reports\nBo, 40, Reports")
  place_all(tab, [("Advanced reports", "Business"), ("Reports", "Starter")])
  tab
}

test "Enter takes the feature that's typed, and a suggestion only after the arrows" {
  tab = open_with_two_reports()
  for typed in ["Reports", "reports"] {
    begin_interview(tab, "Cy", "40")
    tab.type(needs_label, typed)
    tab.press("enter")
    tab.click("Save")
    expect needs_of(tab, "Cy") == ["Reports Starter"] and revenue_on_queue(tab) == "$257"
    tab.click("Undo")
  }

  begin_interview(tab, "Cy", "40")
  tab.type(needs_label, "Reports")
  tab.press("down")
  tab.press("enter")
  tab.click("Save")
  expect tab.texts(css(".stance")).has("Walks away")
  expect needs_of(tab, "Cy") == ["Advanced reports Business"] and revenue_on_queue(tab) == "$228"
}

test "with nothing typed, Enter saves the form" {
  tab = open_finished_example()
  before = needs_of(tab, "Rosa")
  tab.click("Edit Rosa")
  tab.click(needs_label)
  tab.press("enter")
  expect tab.count(css("dialog")) == 0
  expect needs_of(tab, "Rosa") == before and revenue_on_queue(tab) == "$1,070"
}

test "Enter takes part of a feature's name as a new need, and its chip says so" {
  tab = open_finished_example()
  begin_interview(tab, "Zed", "100")
  tab.type(needs_label, "Export")
  tab.press("enter")
  expect chips(tab) == ["Export new"]
  tab.click("Save")
  expect tab.is_visible("13 features") and needs_of(tab, "Zed") == ["Export undecided"]
  expect revenue_on_queue(tab) == "$1,070–$1,149"
}

fn open_with_feature(name: Str, plan: Str) -> BrowserTab {
  tab = open_with_notes("Ada, 250")
  tab.click("Add a feature")
  tab.type("Name", name)
  tab.click("Save")
  place_all(tab, [(name, plan)])
  tab
}

// Then it takes Bo out again.
fn expect_bo(tab: BrowserTab, need: Str, features: Str, revenue: Str) {
  expect needs_of(tab, "Bo") == [need] and tab.is_visible(features)
  expect revenue_on_queue(tab) == revenue
  tab.click("Undo")
}

test "a comma in a number doesn't end a need, whether it's typed or pasted" {
  set_time_limit(120s)
  name = "Up to 1,000 users"
  tab = open_with_feature(name, "Business")
  for presses_enter in [false, true] {
    begin_interview(tab, "Bo", "250")
    tab.type(needs_label, name)
    if presses_enter { tab.press("enter") }
    tab.click("Save")
    expect_bo(tab, "{name} Business", "1 feature", "$228")
  }

  for notes in ["Bo, 250, {name}", "Bo\t250\t{name}"] {
    add_notes(tab, notes)
    expect_bo(tab, "{name} Business", "1 feature", "$228")
  }

  begin_interview(tab, "Bo", "250")
  tab.type(needs_label, "Up to 5,000 users")
  tab.press("enter")
  tab.click("Save")
  expect_bo(tab, "Up to 5,000 users undecided", "2 features", "$58–$228")
  paste_notes(tab, "Cy, 1,200, SSO")
  expect tab.has_text(css(".reading"), "Line 1 has a number") and tab.is_disabled("Add them")
}

test "a feature's name is that feature, whatever commas it has" {
  name = "Roles, teams and groups"
  tab = open_with_feature(name, "Team")
  begin_interview(tab, "Bo", "90")
  tab.type(needs_label, name)
  tab.click("Save")
  expect_bo(tab, "{name} Team", "1 feature", "$108")
  add_notes(tab, "Bo\t90\t{name}")
  expect_bo(tab, "{name} Team", "1 feature", "$108")
}

test "other commas still divide needs" {
  tab = open_finished_example()
  begin_interview(tab, "Zed", "100")
  tab.type(needs_label, "Audit log, Time clock")
  tab.click("Save")
  expect needs_of(tab, "Zed") == ["Audit log Team", "Time clock Starter"]
  expect tab.is_visible("12 features") and revenue_on_queue(tab) == "$1,149"
}

test "after a comma that might have been in a number, the next need is still suggested" {
  tab = edit_rosa()
  tab.type(needs_label, "Tier 1, aud")
  expect suggestions(tab) == ["Audit log"]
  tab.click(role(:option, "Audit log"))
  expect chips(tab)[2..] == ["Tier 1 new", "Audit log"]
}

test "half-typed words stay in the field while we're in another tab" {
  tab = open_finished_example()
  begin_interview(tab, "Zed", "100")
  tab.type(needs_label, "Payroll ")
  look_away(tab, needs_label)
  expect tab.value(needs_label) == "Payroll " and chips(tab) == []
  press_keys(tab, "export")
  tab.press("enter")
  tab.click("Save")
  expect needs_of(tab, "Zed") == ["Payroll export Team"] and tab.is_visible("12 features")
  expect revenue_on_queue(tab) == "$1,149" and tab.is_visible("Settled")
}

test "Escape and a reload ask before they drop half-typed words" {
  tab = open_tab("/")
  tab.click("Interviews")
  tab.click("Edit Ingrid")
  tab.type(needs_label, "Kiosk mode")
  tab.press("escape")
  expect tab.has_text(css("body"), "Discard what you've typed?")
  tab.click("Keep editing")
  expect tab.value(needs_label) == "Kiosk mode"
  tab.click("Save")
  expect needs_of(tab, "Ingrid")[4..] == ["Kiosk mode undecided"]

  tab.click("Edit Ingrid")
  tab.type(needs_label, "Chat")
  tab.reload()
  expect tab.browser_messages() == ["Leave site?"]
}

fn announced(tab: BrowserTab) -> List<Text> { tab.texts(css(".needs > [role=status]")) }

test "a screen reader is told of each need that's added, removed or being corrected" {
  tab = edit_rosa()
  tab.type(needs_label, "audit LOG")
  tab.press("enter")
  expect announced(tab) == ["Added: Audit log"]
  tab.click("Remove: Phone support")
  expect announced(tab) == ["Removed: Phone support"]
  tab.click("Text reminders")
  expect announced(tab) == ["Editing: Text reminders"]
  tab.click("Save")
  expect needs_of(tab, "Rosa") == ["Text reminders undecided", "Audit log undecided"]
}

test "a screen reader is also told of a need that's picked, or ended by a comma" {
  tab = edit_rosa()
  tab.type(needs_label, "Kiosk,")
  expect announced(tab) == ["Added: Kiosk"]
  tab.type(needs_label, "Tier 1, aud")
  expect announced(tab) == ["Added: Kiosk"]
  tab.click(role(:option, "Audit log"))
  expect announced(tab) == ["Added: Tier 1, Audit log"]
}
