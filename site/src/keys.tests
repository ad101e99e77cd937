import test_tabs { css, open_tab }
import ./views/helpers { shown_revenue }

with test_tabs

test "the keys place, put off, undo and redo" {
  tab = open_tab("/")
  for (key, headline) in [
    ("3", "Multiple locations goes in Business."),
    ("l", "Payroll export goes to the back of the queue."),
    ("2", "Single sign-on goes in Team."),
    ("1", "Auto-scheduling goes in Starter."),
    ("ctrl+z", "Undone."),
    ("ctrl+shift+z", "Redone."),
  ] {
    tab.press(key)
    expect tab.texts(css(".news b")) == [headline]
  }
}

test "the keys do nothing once the queue is empty" {
  tab = open_tab("/")
  for _ in 0..12 { tab.press("1") }
  tab.press("3")
  expect shown_revenue(tab) == "$348"
}

test "the keys place nothing while the queue is out of sight" {
  tab = open_tab("/")
  tab.click("Result")
  tab.press("3")
  expect tab.is_disabled("Undo")
}

test "the help lists the keys that work now" {
  tab = open_tab("/")
  tab.click("Help")
  expect tab.has_text(css("dl.shortcuts"), "Put it in Team")
  tab.click("Close")
  tab.click("Interviews")
  tab.click("Help")
  expect not tab.has_text(css("dl.shortcuts"), "Put it in Team")
}

test "a key that's held down places one feature" {
  tab = open_tab("/")
  tab.key_down("3")
  for _ in 0..3 { tab.key_repeat("3") }
  tab.key_up("3")
  expect tab.texts(css(".face .eyebrow")) == ["Feature 2 of 12"]
}
