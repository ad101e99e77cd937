import test_tabs { BrowserTab, css }
import ./helpers { open_and_place, open_finished_example, open_with_notes }

with test_tabs

fn width(tab: BrowserTab, selector: Str) -> Text { tab.attribute(css(selector), "style") else "" }

test "the bar is solid up to what's secured, and striped up to the most there could be" {
  tab = open_and_place("3")

  // These are $626 and $1,149, out of the $1,228 that was possible at the start.
  expect width(tab, ".bar .secured") == "width: 50.9%;"
    and width(tab, ".at-stake") == "width: 93.5%;"
  expect tab.texts(css(".legend > span")) == [
    "$626 secured",
    "up to $523 more depends on undecided features",
    "out of reach with these verdicts",
  ]
}

test "once everyone is settled, the bar is split by plan" {
  tab = open_finished_example()
  expect tab.texts(css(".legend > span")) == [
    "$796 from Business",
    "$158 from Team",
    "$116 from Starter",
    "out of reach with these verdicts",
  ]
  expect width(tab, ".bar .tier-top") == "width: 74.3%;"
    and width(tab, ".bar .tier-low") == "width: 10.8%;"
}

test "a full bar has no entry for gray, and one that's all gray doesn't blame the verdicts" {
  tab = open_and_place("")
  expect tab.texts(css(".legend > span"))
    == ["$116 secured", "up to $1,112 more depends on undecided features"]
  tab.close()

  poor = open_with_notes("Bo, 25, SSO")
  poor.click("Queue")
  expect width(poor, ".at-stake") == "width: 0%;"
  expect poor.texts(css(".legend > span")).last() == "nothing to earn at these prices"
}
