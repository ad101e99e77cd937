import test_tabs { css, open_tab }

with test_tabs

test "the page opens on the example, with its most telling feature on top" {
  tab = open_tab("/")
  expect tab.texts(css(".face h2")) == ["Multiple locations"]
  expect tab.texts(css(".face .eyebrow")) == ["Feature 1 of 12"]
  expect tab.texts(css(".tally small")) == ["$110 and up", "under $110"]
  expect tab.texts(css(".tally b")) == ["4 of 6", "0 of 6"]
  expect tab.is_visible("Only big spenders need it.")
}

test "revenue is a range until nothing that it depends on is undecided" {
  tab = open_tab("/")

  // Four prospects can afford Business, four more Team, and the last four only Starter.
  expect tab.texts(css(".headline")) == ["$116–$1,228 a month"]
  for _ in 0..12 {
    expect tab.is_visible("Uncertain") and tab.count(css(".headline .uncertain")) == 1
    tab.click("Put it in Starter")
  }

  expect tab.texts(css(".headline")) == ["$348 a month"]
  expect tab.is_visible("Settled") and tab.count(css(".uncertain")) == 0
}

test "a feature that's put off comes back last" {
  tab = open_tab("/")
  tab.click("Decide later")
  expect tab.texts(css(".face h2")) == ["Payroll export"]
  for _ in 0..11 { tab.click("Put it in Starter") }
  expect tab.texts(css(".face h2")) == ["Multiple locations"]
  expect tab.is_disabled("Decide later")
}

test "every screen fits a phone" {
  tab = open_tab("/")
  tab.resize(390, 800)
  tab.press("3")
  expect not tab.overflows_horizontally(css(".scroller"))
  for screen in ["Interviews", "Queue", "Result"] {
    tab.click(screen)
    expect not tab.overflows_horizontally(css("html"))
  }

  last_plan = tab.bounding_box(css(".plan-head.tier-top"))
  expect last_plan.x + last_plan.width < 390.0
}

test "nothing that's clicked or typed at random breaks the page" {
  set_time_limit(120s)
  open_tab("/").run_random_steps(120)
}
