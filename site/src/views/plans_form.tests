import test_tabs { css, open_tab }

with test_tabs

test "a new price is tried out before it's saved" {
  tab = open_tab("/")
  tab.click("Put it in Business")
  tab.click("Edit Business")
  tab.type("Plan 3", "Scale")
  tab.type("Price 3", "139.50")

  // Four are secured at $139.50 and Tomas at $29. At best he joins them, with 3 × $79 and 4 × $29.
  expect tab.texts(css(".effect .uncertain")) == ["$587–$1,050.50"]
  expect tab.texts(css(".effect .move")) == ["Wen comes back"]
  expect tab.texts(css(".headline .revenue")) == ["$626–$1,149"]
  tab.click("Save")
  expect tab.texts(css(".rungs li"))[0] == "Scale 4 likely at $139.50"
}

test "plans that make no sense can't be saved, and Cancel leaves them as they were" {
  tab = open_tab("/")
  for (field, entry, message) in [
    ("Price 2", "199", "Each plan has to cost more than the one below it."),
    ("Price 1", "", "Give each plan a price, which may be 0."),
    ("Price 1", "-5", "Give each plan a price, which may be 0."),
    ("Plan 2", " ", "Give each plan a name."),
    ("Plan 2", "starter", "Give each plan a name of its own."),
  ] {
    tab.click("Edit Team")
    tab.type(field, entry)
    expect tab.is_visible(message) and tab.is_disabled("Save")
    tab.click("Cancel")
    expect tab.is_disabled("Undo")
  }
}

test "typing a price doesn't place a feature" {
  tab = open_tab("/")
  tab.click("Edit Team")
  tab.press_in("Price 2", "2")
  tab.press_in("Cancel", "2")
  tab.click("Cancel")
  expect tab.texts(css(".face .eyebrow")) == ["Feature 1 of 12"]
}
