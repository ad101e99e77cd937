import test_tabs { BrowserTab, css, open_blank_tab, role, wait }
import ./helpers {
  finishing_keys, open_and_place, open_finished_example, open_with_notes, press_keys, saved_text,
  shown_revenue,
}

with test_tabs

fn rows(tab: BrowserTab) -> List<Text> { tab.texts(css(".comparison tr:has(.mark)")) }

fn news(tab: BrowserTab) -> List<Text> { tab.texts(css(".news > *")) }

// The window is 800 pixels high in every test here.
fn is_in_window(tab: BrowserTab, target: Str) -> Bool {
  box = tab.bounding_box(target)
  box.y >= 0.0 and box.y + box.height <= 800.0
}

// F0 to F199 are all undecided. That's more rows than the table draws at once.
fn open_long_table(width: Int) -> BrowserTab {
  tab = open_with_notes("Ada, 250, {List.filled_by(200, n => "F{n}").join(", ")}")
  tab.resize(width, 800)
  tab.click("Result")
  tab
}

test "a dash gives a plan the feature, every panel follows, and one Undo takes it back" {
  tab = open_finished_example(screen: "Result")
  before = saved_text(tab)
  tab.click("Auto-scheduling in Team")
  expect rows(tab)[9] == "Auto-scheduling No Yes Yes" and shown_revenue(tab) == "$1,029"
  expect news(tab) == ["Auto-scheduling goes in Team.", "Hannah comes back", "Tomas moves down"]
  expect tab.texts(css(".plan-head small"))
    == ["4 customers, $116", "4 customers, $316", "3 customers, $597"]
  expect tab.texts(css(".today .revenue")) == ["$722"]
  expect tab.texts(css(".offer td:nth-child(3) .amount"))[..3] == ["$27", "$72", "$198"]
  expect tab.texts(css(".leavers b")) == ["Wen"]
  tab.click("Queue")
  expect tab.texts(css(".plan.tier-middle .feature"))
    == ["Payroll export", "Manager approvals", "Audit log", "Auto-scheduling"]
  tab.click("Undo")
  expect shown_revenue(tab) == "$1,070" and saved_text(tab) == before
}

test "a press outlasts a reload, and a tick takes the feature away again" {
  tab = open_finished_example(screen: "Result")
  tab.click("Audit log in Starter")
  expect shown_revenue(tab) == "$1,020"
    and news(tab) == ["Audit log goes in Starter.", "Omar moves down"]
  tab.reload()
  tab.click("Result")
  expect shown_revenue(tab) == "$1,020" and rows(tab).has("Audit log Yes Yes Yes")
  tab.click("Audit log in Starter")
  expect shown_revenue(tab) == "$1,070" and rows(tab).has("Audit log No Yes Yes")
  expect news(tab) == ["Audit log goes in Team.", "Omar moves up"]
}

test "a feature that's left in no plan goes back in the queue" {
  tab = open_finished_example(screen: "Result")
  tab.click("Auto-scheduling in Business")
  expect rows(tab).last() == "Auto-scheduling Undecided Undecided Undecided"
  expect tab.count(css(".mark .stripes")) == 3
  expect tab.texts(css(".headline .uncertain")) == ["$900–$1,149"]
  expect news(tab)
    == ["Auto-scheduling goes back in the queue.", "Hannah comes back", "Tomas moves down"]
  expect not tab.has_text(css(".best-prices"), "$")
  tab.click("Queue")
  expect tab.texts(css(".face .eyebrow, .face h2")) == ["Feature 12 of 12", "Auto-scheduling"]
}

test "stripes give a plan the feature, which leaves the queue" {
  tab = open_and_place("")
  tab.click("Result")
  expect shown_revenue(tab) == "$116–$1,228"
  tab.click("Single sign-on in Business, undecided")
  expect rows(tab)[0] == "Single sign-on No No Yes" and shown_revenue(tab) == "$456–$1,228"
  expect tab.has_text(css(".unfinished"), "11 features are still undecided.")
  expect news(tab) == ["Single sign-on goes in Business.", "Ingrid and Priya move up"]
}

test "a double click is one press, though another row comes under the pointer" {
  tab = open_finished_example(screen: "Result")
  tab.double_click("Shift swaps in Starter")
  expect shown_revenue(tab) == "$983" and rows(tab)[0] == "Text reminders Yes Yes Yes"
  tab.click("Undo")
  expect shown_revenue(tab) == "$1,070"
}

test "a double click on a row that stays put is one press, and so is a key that's held" {
  tab = open_finished_example(screen: "Result")
  tab.double_click("Payroll export in Starter")
  expect rows(tab)[6] == "Payroll export Yes Yes Yes"
  for (key, is_on) in [("enter", false), ("space", true)] {
    tab.key_down(key)
    tab.key_repeat(key)
    tab.key_up(key)
    expect tab.is_checked("Payroll export in Starter") == is_on
  }
}

test "a double tap is one press, and a later tap is another" {
  tab = open_finished_example(screen: "Result")
  for _ in 0..2 { tab.tap("Payroll export in Starter") }
  expect rows(tab)[6] == "Payroll export Yes Yes Yes"
  wait(500ms)
  tab.tap("Payroll export in Starter")
  expect rows(tab)[8] == "Payroll export No Yes Yes"
}

test "a screen reader hears a cell's feature, its plan, and whether the plan has it" {
  tab = open_and_place("2")
  tab.click("Result")
  for (name, state) in [
    ("Multiple locations in Starter", "false"),
    ("Multiple locations in Team", "true"),
    ("Multiple locations in Business", "true"),
    ("Audit log in Team, undecided", "false"),
  ] {
    expect tab.attribute(role(:switch, name), "aria-checked") == state
  }
}

test "the download and the printout have the table as it was pressed, and nothing about pressing" {
  tab = open_finished_example(screen: "Result")
  tab.click("Auto-scheduling in Team")
  tab.click("Download")
  expect tab.downloads()[0].text().contains("Auto-scheduling,No,Yes,Yes")
  expect tab.is_visible("Press a cell to change what a plan has.")
  tab.set_printing(true)
  expect tab.bounding_boxes(css(".mark svg")).size == 28
  expect tab.bounding_boxes(css(".mark .absent")).size == 8
  expect not tab.screen().contains("Press") and news(tab) == []
}

test "the news waits for a press, and then follows Undo" {
  tab = open_finished_example(screen: "Result")
  expect news(tab) == []
  tab.click("Audit log in Starter")
  tab.click("Undo")
  expect news(tab) == ["Undone.", "Omar moves up"]
}

test "on a phone, the news of a tap on the last row is in sight" {
  tab = open_blank_tab()
  tab.add_touch_screen()
  tab.visit("/")
  tab.resize(390, 800)
  press_keys(tab, finishing_keys)
  tab.tap("Result")
  tab.scroll_by(css("h1"), 0.0, 420.0)
  expect is_in_window(tab, "Auto-scheduling in Team")
  tab.tap("Auto-scheduling in Team")
  expect news(tab) == ["Auto-scheduling goes in Team.", "Hannah comes back", "Tomas moves down"]
  expect is_in_window(tab, css(".news"))
  expect not tab.overflows_horizontally(css("html, .panel, .news, :has(> table)"))
}

test "in the middle of a long table, a click's news is in sight, and the page stays where it is" {
  set_time_limit(120s)
  tab = open_long_table(1280)
  tab.scroll_by(css("h1"), 0.0, 4600.0)
  row_above = tab.bounding_box("F99 in Team, undecided")
  tab.click("F100 in Team, undecided")
  expect news(tab) == ["F100 goes in Team.", "Ada moves up"] and is_in_window(tab, css(".news"))
  expect tab.bounding_box("F99 in Team, undecided") == row_above
}

test "Enter and Space press a cell, and the focus goes with its row" {
  tab = open_finished_example(screen: "Result")
  tab.focus("Print")

  // The first stop is the table itself.
  for _ in 0..2 { tab.press("tab") }
  expect tab.is_focused("Shift swaps in Starter")
  tab.press("enter")
  expect shown_revenue(tab) == "$983"
  expect news(tab) == ["Shift swaps goes in Team.", "Leo, Aiko and Dev walk away"]
  expect rows(tab)[4] == "API access Yes Yes Yes" and rows(tab)[8] == "Shift swaps No Yes Yes"
  tab.press("space")
  expect shown_revenue(tab) == "$1,070" and tab.is_focused("Shift swaps in Starter")
  expect news(tab) == ["Shift swaps goes in Starter.", "Leo, Aiko and Dev come back"]
}

fn expect_focus_in_sight(tab: BrowserTab, cell: Str) {
  expect tab.is_focused(cell) and is_in_window(tab, cell) and is_in_window(tab, css(".news"))
  expect not tab.bounding_box(cell).overlaps(tab.bounding_box(css(".news")))
}

test "the focus and the news stay in sight as a row goes from end to end of a long table" {
  set_time_limit(120s)
  tab = open_long_table(each(1280, 390))
  tab.scroll_by(css("h1"), 0.0, 4600.0)
  tab.press_in("F100 in Business, undecided", "enter")
  expect_focus_in_sight(tab, "F100 in Business")
  tab.press("space")
  expect_focus_in_sight(tab, "F100 in Business, undecided")
  tab.press("enter")
  for row in 0..20 {
    for _ in 0..3 { tab.press("tab") }
    expect_focus_in_sight(tab, "F{row} in Business, undecided")
  }
}
