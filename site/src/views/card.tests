import test_tabs { css, open_tab }
import ./helpers { shown_revenue }

with test_tabs

test "each plan says who it would move, and what revenue could then be" {
  tab = open_tab("/")

  // Business secures 3 × $199 and Tomas's $29, and loses Wen. Team secures 3 × $79 and that $29.
  expect tab.texts(css(".option .uncertain")) == ["$626–$1,149", "$266–$1,228", "$116–$1,228"]
  expect tab.texts(css(".tier-top .move")) == ["Ingrid, Marcus and Priya move up", "Wen walks away"]
  expect tab.texts(css(".tier-middle .move")) == ["Ingrid, Marcus, Priya and Wen move up"]
  expect tab.texts(css(".tier-low .move")) == ["Nobody moves"]
}

test "what a plan's button foretells is what happens" {
  tab = open_tab("/")
  for turn in 0..12 {
    option = [".option.tier-middle", ".option.tier-low", ".option.tier-top"][turn % 3]
    foretold = (tab.texts(css("{option} .revenue")), tab.texts(css("{option} .move")))
    tab.click(css(option))
    expect (tab.texts(css(".headline .revenue")), tab.texts(css(".news .move"))) == foretold
  }
}

test "pointing at a plan shows ghosts, which go when it's chosen" {
  tab = open_tab("/")
  tab.hover("Put it in Business")
  expect tab.count(css(".ghost-token.tier-top")) == 3
    and tab.count(css(".ghost-token.tier-none")) == 1
  expect tab.attribute(css(".climber:nth-child(1) .trail"), "style") == "--rung: 1; --span: 2;"
  expect tab.attribute(css(".climber:nth-child(1) .ghost-token"), "style") == "--rung: 3;"
  expect shown_revenue(tab) == "$116–$1,228"
  tab.click("Put it in Business")
  expect tab.count(css(".ghost-token")) == 0
  expect tab.count(css(".trail.up")) == 3 and tab.count(css(".trail.away")) == 1
  expect tab.is_visible("Multiple locations goes in Business.")
}

test "a double click places one feature" {
  tab = open_tab("/")
  tab.double_click("Put it in Team")
  expect tab.texts(css(".face .eyebrow")) == ["Feature 2 of 12"]
}

test "the card shows who needs the feature, and says which way that leans" {
  tab = open_tab("/")
  expect tab.attribute(css(".tally:first-child .gauge span"), "style") == "width: 66%;"
  var readings = List<Text>()
  for _ in 0..12 {
    readings.push(tab.texts(css(".face h2, .tally b, .reading")).join(" | "))
    tab.press("1")
  }

  expect [readings[4], readings[6], readings[7], readings[11]] == [
    "Shift swaps | 1 of 6 | 3 of 6 | Small spenders need it more, but not only them.",
    "Phone support | 0 of 6 | 2 of 6 | Only small spenders need it.",
    "Time clock | 3 of 6 | 2 of 6 | Big spenders need it more, but not only them.",
    "API access | 1 of 6 | 1 of 6 | It doesn't tell big spenders from small ones.",
  ]
}
