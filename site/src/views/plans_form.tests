import test_tabs { css, open_tab }
import ./helpers { open_and_place, open_finished_example, shown_revenue }

with test_tabs

test "a new price is tried out before it's saved" {
  tab = open_tab("/")
  tab.click("Put it in Business")
  tab.click("Edit Business")
  tab.type("Plan 3", "Scale")
  tab.type("Price 3", "139.50")

  // Four are secured at $139.50 and Tomas at $29. At best he joins them, with 3 × $79 and 4 × $29.
  // A tenth less loses Wen and Rosa, and at best leaves 4 × $139.50, 2 × $79 and 4 × $29.
  expect tab.texts(css(".effect .uncertain")) == ["$587–$1,050.50", "$447.50–$832"]
  expect tab.texts(css(".effect .move")) == ["Wen comes back"]
  expect shown_revenue(tab) == "$626–$1,149"
  tab.click("Save")
  expect tab.texts(css(".rungs li"))[0] == "Scale 4 likely at $139.50"
}

test "the form gives cautious revenue as a range while it depends on undecided features" {
  tab = open_and_place("323")
  tab.click("Result")
  tab.click("Prices")
  expect tab.texts(css(".effect .uncertain")) == ["$626–$1,149", "$398–$751"]
  expect tab.texts(css(".effect .cautious"))
    == ["Cautious revenue: $398–$751 if everyone pays 10% less"]
}

test "the form gives one figure for a finished table, at the prices being tried" {
  tab = open_finished_example(screen: "Result")
  tab.click("Prices")
  expect tab.texts(css(".effect .revenue")) == ["$1,070", "$564"]

  // Priya and Tomas are kept, and Ingrid and Marcus pay $19 less.
  tab.type("Price 3", "180")
  expect tab.texts(css(".effect .revenue")) == ["$994", "$886"]
  expect tab.count(css(".effect .uncertain")) == 0
}

test "plans that make no sense can't be saved, and Cancel leaves them as they were" {
  tab = open_tab("/")
  for (field, entry, message) in [
    ("Price 2", "199", "Each plan has to cost more than the one below it."),
    ("Price 1", "", "Give each plan a price, which may be 0."),
    ("Price 1", "-5", "Give each plan a price, which may be 0."),
    ("Plan 2", " ", "Give each plan a name."),
    ("Plan 2", "starter", "Give each plan a name of its own."),
  ] {
    tab.click("Edit Team")
    tab.type(field, entry)
    expect tab.is_visible(message) and tab.is_disabled("Save")
    tab.click("Cancel")
    expect tab.is_disabled("Undo")
  }
}

test "typing a price doesn't place a feature" {
  tab = open_tab("/")
  tab.click("Edit Team")
  tab.press_in("Price 2", "2")
  tab.press_in("Cancel", "2")
  tab.click("Cancel")
  expect tab.texts(css(".face .eyebrow")) == ["Feature 1 of 12"]
}
