import test_tabs { css, open_tab }

with test_tabs

test "each plan lists what it adds to the one below" {
  tab = open_tab("/")
  for plan in ["Business", "Team", "Business"] { tab.click("Put it in {plan}") }
  expect tab.texts(css(".plan.tier-top .feature")) == ["Multiple locations", "Single sign-on"]
  expect tab.texts(css(".plan.tier-middle .feature")) == ["Payroll export"]
  expect tab.texts(css(".inherits"))
    == ["Every plan has", "Everything in Starter, plus", "Everything in Team, plus"]
}

test "a verdict's menu moves it down, and says who follows" {
  tab = open_tab("/")
  tab.click("Put it in Business")
  tab.click("Change Multiple locations")
  expect tab.texts(css(".destination .move"))[..2]
    == ["Wen comes back", "Ingrid, Marcus and Priya move down"]
  tab.click("Move to Team")
  expect tab.texts(css(".rungs small"))
    == ["0 likely at $199", "4 likely at $79", "8 likely at $29", "0 of 12 so far"]
}

test "a verdict that's sent back makes revenue uncertain again" {
  tab = open_tab("/")
  for _ in 0..12 { tab.click("Put it in Starter") }
  tab.click("Change Single sign-on")
  tab.click("Back to the queue")

  // Ingrid and Priya could each go from $29 to $199.
  expect tab.texts(css(".headline .uncertain")) == ["$348–$688"]
  expect tab.texts(css(".face h2")) == ["Single sign-on"]
}

test "a feature is dragged to another plan" {
  tab = open_tab("/")
  tab.resize(1280, 1100)
  tab.click("Put it in Business")
  tab.drag(css(".plan.tier-top .feature"), css(".plan.tier-middle .features"))
  expect tab.texts(css(".plan.tier-middle .feature")) == ["Multiple locations"]
  expect tab.is_visible("Multiple locations goes in Team.")
}

test "the order that a plan's features are dragged into is the table's order" {
  tab = open_tab("/")
  tab.resize(1280, 1100)
  for _ in 0..2 { tab.press("2") }
  tab.drag(css(".feature", text: "Payroll export"), css(".feature", text: "Multiple locations"))
  tab.click("Result")
  expect tab.texts(css(".comparison td.wrap"))[..2] == ["Payroll export", "Multiple locations"]
}
