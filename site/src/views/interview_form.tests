// How needs are entered, under "Won't buy without".
import test_tabs { BrowserTab, css, open_tab, role }
import ./helpers { open_and_place, open_with_notes, place_all, shown_revenue }

with test_tabs

const field = "Won't buy without"

fn chips(tab: BrowserTab) -> List<Text> {
  tab.texts(css(".chip")).map(chip => chip.replace(" ×", ""))
}

fn suggestions(tab: BrowserTab) -> List<Text> { tab.texts(role(:option)) }

// Rosa needs Text reminders and Phone support.
fn edit_rosa() -> BrowserTab {
  tab = open_tab("/")
  tab.click("Interviews")
  tab.click("Edit Rosa")
  tab
}

// It has 12 features, and revenue of $1,070.
fn open_finished_example() -> BrowserTab { open_and_place("323311112211") }

fn begin_interview(tab: BrowserTab, name: Str, budget: Str) {
  tab.click("Interviews")
  tab.click("Add an interview")
  tab.type("Name", name)
  tab.type("Monthly budget, $", budget)
}

// Each has its plan after it, as in "Audit log Team".
fn needs_of(tab: BrowserTab, name: Str) -> List<Text> {
  tab.click("Interviews")
  tab.texts(css("tr:has([aria-label='Edit {name}']) .tag"))
}

test "a suggestion is taken by a click, and isn't offered twice" {
  tab = edit_rosa()
  tab.type(field, "ex")
  expect suggestions(tab) == ["Payroll export"]
  tab.click(role(:option, "Payroll export"))
  expect chips(tab) == ["Text reminders", "Phone support", "Payroll export"]
  expect tab.value(field) == "" and tab.is_focused(field) and suggestions(tab) == []
  tab.type(field, "ex")
  expect suggestions(tab) == []
}

test "a comma or a semicolon ends a need as it's typed, and nobody has a need twice" {
  tab = edit_rosa()
  tab.type(field, "Audit log,phone SUPPORT;API access,time")
  expect chips(tab)[2..] == ["Audit log", "API access"] and suggestions(tab) == ["Time clock"]
  tab.click(role(:option, "Time clock"))
  expect chips(tab)[2..] == ["Audit log", "API access", "Time clock"]
}

test "a list that's pasted in the field is divided at its tabs and lines too, but not in quotes" {
  tab = edit_rosa()
  tab.type(field, "Audit ")
  tab.paste(field, "log\tAPI access\r\nTime clock, A \"big, red\" button")
  expect tab.value(field) == ""
  tab.click("Save")
  expect tab.texts(css("tbody tr:last-child .tag"))[2..].map(tag => tag.replace(" undecided", ""))
    == ["Audit log", "API access", "Time clock", `A "big, red" button`]
}

test "a chip is corrected in its place, after a click or Backspace, and Escape puts it back" {
  tab = edit_rosa()
  tab.click("Text reminders")
  expect chips(tab) == ["Phone support"] and tab.value(field) == "Text reminders"
  tab.type(field, "Audit log")
  tab.press("enter")
  expect chips(tab) == ["Audit log", "Phone support"]
  tab.press("backspace")
  tab.press("backspace")
  expect chips(tab) == ["Audit log"] and tab.value(field) == "Phone suppor"
  tab.press("escape")  // The first only closes the list.
  tab.press("escape")
  expect chips(tab) == ["Audit log", "Phone support"] and tab.value(field) == ""
  expect not tab.has_text(css("body"), "Discard what you've typed?")

  // One that's been rubbed out is gone.
  tab.click("Audit log")
  tab.type(field, "")
  tab.press("tab")
  expect chips(tab) == ["Phone support"]
}

test "a chip is removed by its ×, which the arrows reach and Tab skips" {
  tab = edit_rosa()
  tab.press_in(field, "shift+tab")
  expect tab.is_focused("Monthly budget, $")
  tab.press_in(field, "left")
  tab.press("left")
  expect tab.is_focused("Remove: Text reminders")
  tab.press("right")
  tab.press("right")
  expect tab.is_focused(field)
  tab.press("left")
  tab.press("delete")
  expect chips(tab) == ["Text reminders"] and tab.is_focused(field)
  tab.type(field, "Audit log")
  tab.click("Remove: Text reminders")
  expect chips(tab) == ["Audit log"] and tab.is_focused(field)
}

test "Save doesn't move away from a press while a typed need becomes a chip" {
  tab = edit_rosa()
  tab.resize(390, 800)
  tab.type(field, "A need that is long enough to take several lines of its own on a small phone")
  before = tab.bounding_box(css("dialog footer"))
  tab.hover("Save")
  tab.pointer_down()
  expect tab.bounding_box(css("dialog footer")) == before
  tab.pointer_up()
  expect tab.is_visible("13 features")
}

fn open_with_two_reports() -> BrowserTab {
  tab = open_with_notes("Ada, 250, Advanced reports\nBo, 40, Reports")
  place_all(tab, [("Advanced reports", "Business"), ("Reports", "Starter")])
  tab
}

test "Enter takes the feature that's typed, and a suggestion only after the arrows" {
  tab = open_with_two_reports()
  for typed in ["Reports", "reports"] {
    begin_interview(tab, "Cy", "40")
    tab.type(field, typed)
    tab.press("enter")
    tab.click("Save")
    expect needs_of(tab, "Cy") == ["Reports Starter"] and shown_revenue(tab) == "$257"
    tab.click("Undo")
  }

  begin_interview(tab, "Cy", "40")
  tab.type(field, "Reports")
  tab.press("down")
  tab.press("enter")
  tab.click("Save")
  expect tab.texts(css(".stance")).has("Walks away")
  expect needs_of(tab, "Cy") == ["Advanced reports Business"] and shown_revenue(tab) == "$228"
}

test "with nothing typed, Enter saves the form" {
  tab = open_finished_example()
  before = needs_of(tab, "Rosa")
  tab.click("Edit Rosa")
  tab.click(field)
  tab.press("enter")
  expect tab.count(css("dialog")) == 0
  expect needs_of(tab, "Rosa") == before and shown_revenue(tab) == "$1,070"
}

test "Enter takes part of a feature's name as a new need, and its chip says so" {
  tab = open_finished_example()
  begin_interview(tab, "Zed", "100")
  tab.type(field, "Export")
  tab.press("enter")
  expect chips(tab) == ["Export new"]
  tab.click("Save")
  expect tab.is_visible("13 features") and needs_of(tab, "Zed") == ["Export undecided"]
  expect shown_revenue(tab) == "$1,070–$1,149"
}
