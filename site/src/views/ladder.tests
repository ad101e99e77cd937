import test_tabs { css, open_tab, role }
import ./helpers { open_and_place, open_with_notes, press_keys, shown_revenue }

with test_tabs

test "everyone starts on Starter, with the biggest spender first" {
  tab = open_tab("/")
  expect tab.texts(css(".column small"))[..4] == ["$320", "$260", "$220", "$200"]
  expect tab.count(css(".token.tier-low")) == 12 and tab.count(css(".token.settled")) == 0
  expect tab.texts(css(".needs-it .name")) == ["Ingrid", "Marcus", "Priya", "Wen"]
  expect tab.attribute(css(".climber:nth-child(4) .reach"), "style") == "--rung: 3;"
  expect tab.attribute(css(".climber:nth-child(5) .reach"), "style") == "--rung: 2;"
}

test "a verdict lifts those who can afford it, and drops the one who can't" {
  tab = open_tab("/")
  tab.click("Put it in Business")
  expect tab.texts(css(".rungs li")) == [
    "Business 3 likely at $199",
    "Team 0 likely at $79",
    "Starter 8 likely at $29",
    "Walks away 1 of 12 so far",
  ]
  expect tab.texts(css(".token.settled.tier-top")) == ["I", "M", "P"]
  expect tab.attribute(css(".climber:nth-child(1) .token"), "style") == "--rung: 3;"
  expect tab.attribute(css(".climber:nth-child(4) .token"), "style") == "--rung: 1;"
  expect tab.attribute(css(".climber:nth-child(5) .token"), "style") == "--rung: 0;"
  expect tab.count(role(:button, "Tomas: Likely takes Starter")) == 1
}

test "a prospect's column opens their notes" {
  tab = open_tab("/")
  tab.click("Put it in Business")
  tab.click("Wen: Walks away")
  expect tab.texts(css(".notes .tag"))[..2]
    == ["Multiple locations Business", "Labor cost reports undecided"]
  expect tab.texts(css(".notes .why")) == [
    "Would pay $140. Walks away. They'd need Business for Multiple locations, and it's $59 over their budget.",
  ]
}

test "the rungs' counts are only likely until nobody could move" {
  tab = open_and_place("323")
  expect tab.texts(css(".rungs small"))
    == ["3 likely at $199", "1 likely at $79", "7 likely at $29", "1 of 12 so far"]
  press_keys(tab, "311112211")
  expect tab.texts(css(".rungs small")) == ["4 at $199", "2 at $79", "4 at $29", "2 of 12"]
  expect shown_revenue(tab) == "$1,070"
}

test "the counts follow who could move, and not the revenue or the queue" {
  tab = open_with_notes("Ada, 20, SSO")
  tab.click("Queue")
  expect tab.texts(css(".rungs small"))[2..] == ["0 at $29", "1 of 1"]

  // A free plan earns $0 whether Ada stays or goes.
  tab.click("Edit Starter")
  tab.type("Price 1", "0")
  tab.click("Save")
  expect tab.count(css(".headline .uncertain")) == 0
  expect tab.texts(css(".rungs small"))[2..] == ["1 likely at $0", "0 of 1 so far"]
}
