import test_tabs { css }
import ./helpers {
  open_and_place, open_finished_example, open_with_notes, place_all, shown_revenue,
}

with test_tabs

test "the finished table has each feature in its plan and those above" {
  tab = open_finished_example()
  tab.click("See the result")
  expect tab.texts(css(".plan-head")) == [
    "Starter $29 4 customers, $116",
    "Team $79 2 customers, $158",
    "Business $199 4 customers, $796",
  ]
  expect shown_revenue(tab) == "$1,070" and tab.count(css(".uncertain")) == 0

  cells = tab.texts(css(".comparison td")).filter(cell => not cell.is_empty())
  expect cells.size == 48
  expect cells[..4] == ["Shift swaps", "Yes", "Yes", "Yes"]
  expect cells[24..28] == ["Payroll export", "No", "Yes", "Yes"]
  expect cells[44..] == ["Auto-scheduling", "No", "No", "Yes"]
  expect tab.texts(css(".leavers p")) == [
    "Wen would pay $140. They'd need Business for Multiple locations, and it's $59 over their budget.",
    "Hannah would pay $110. They'd need Business for Auto-scheduling, and it's $89 over their budget.",
  ]
}

test "an unfinished table gives no revenue as if it were certain" {
  tab = open_and_place("3")
  tab.click("Result")
  expect tab.texts(css(".plan-head small"))
    == ["8 likely, so far", "0 likely, so far", "3 likely, so far"]
  expect tab.texts(css(".revenue")) == tab.texts(css(".revenue.uncertain"))
  expect tab.count(css(".mark .stripes")) == 33
  tab.click("Download")
  expect tab.downloads()[0].text().contains("$626–$1,149")
  tab.click("Go on with the queue")
  expect tab.texts(css(".face h2")) == ["Payroll export"]
}

test "dealing again empties the plans" {
  tab = open_finished_example()
  expect tab.has_text(css(".done"), "10 of 12 would buy.")
  tab.click("Deal them again")
  expect shown_revenue(tab) == "$116–$1,228"
}

test "the finished table can be repriced where it stands" {
  tab = open_finished_example()
  tab.click("See the result")
  tab.click("Prices")
  tab.type("Price 2", "90")
  tab.click("Save")

  // Omar pays $11 more, and Grace's $79 is lost.
  expect shown_revenue(tab) == "$1,002"
  expect tab.texts(css(".plan-head"))[1] == "Team $90 1 customer, $90"
}

test "someone who can't afford the cheapest plan isn't said to be lost by a verdict" {
  tab = open_with_notes("Ada, 250, SSO\nBo, 25, SSO")
  place_all(tab, [("SSO", "Team")])
  tab.click("Result")
  expect tab.texts(css(".leavers p")) == ["Bo would pay $25. Even Starter is $4 over their budget."]
  tab.click("Interviews")
  tab.click("Edit Bo")
  tab.type("Monthly budget, $", "29")
  tab.click("Save")
  tab.click("Result")
  expect tab.texts(css(".leavers p"))
    == ["Bo would pay $29. They'd need Team for SSO, and it's $50 over their budget."]
}

test "with equal budgets a card has one tally, and nobody walks away, at first only so far" {
  tab = open_with_notes("Ada, 50, SSO\nBo, 50, SSO, API")
  tab.click("Queue")
  expect tab.texts(css(".face h2")) == ["SSO"]
  expect tab.texts(css(".tally > span:first-child, .tally b")) == ["Prospects all at $50", "2 of 2"]
  tab.click("Result")
  expect tab.texts(css(".leavers > *")) == ["Who walks away", "Nobody does, so far."]
  place_all(tab, [("SSO", "Starter"), ("API", "Starter")])
  tab.click("Result")
  expect tab.texts(css(".leavers p")) == ["Nobody does."] and shown_revenue(tab) == "$58"
}
