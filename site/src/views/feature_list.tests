import test_tabs { css }
import ./helpers { open_and_place, open_finished_example, revenue_on_queue, shown_revenue }

with test_tabs

test "a renamed feature keeps its verdict and everyone who needs it" {
  tab = open_and_place("3")
  tab.click("Interviews")
  tab.click("Edit Multiple locations")
  tab.type("Name", "audit LOG")
  tab.click("Save")
  expect tab.is_visible("There's already a feature with that name.")
  tab.type("Name", "Any site")
  tab.click("Save")
  expect tab.texts(css(".features li"))[..2] == ["Any site Needed by 4", "API access Needed by 2"]
  expect tab.texts(css(".tag.tier-top")) == List.filled(4, "Any site Business")
}

test "removing a feature brings back whoever it drove away" {
  tab = open_and_place("3")
  tab.click("Interviews")
  tab.click("Edit Multiple locations")
  tab.click("Remove")
  tab.click("Queue")
  expect tab.texts(css(".news .move")) == ["Wen comes back", "Ingrid, Marcus and Priya move down"]
  expect tab.texts(css(".face .eyebrow")) == ["Feature 1 of 11"]
}

test "a feature that nobody needs is dealt, but leaves revenue settled" {
  tab = open_and_place("111111111111")
  tab.click("Interviews")
  tab.click("Add a feature")
  tab.click("Save")
  expect tab.is_visible("Give the feature a name.")
  tab.type("Name", "Dark mode")
  tab.click("Save")
  tab.click("Queue")
  expect tab.is_visible("Nobody has asked for it.") and tab.is_visible("$348 a month")
}

test "removing a prospect and then a feature says so each time, and two Undos bring both back" {
  tab = open_finished_example(screen: "Interviews")
  tab.click("Edit Rosa")
  tab.click("Remove")
  expect tab.is_visible("Rosa was removed. Undo brings them back.")
  expect revenue_on_queue(tab) == "$1,041"
  tab.click("Interviews")
  tab.click("Edit Auto-scheduling")
  tab.click("Remove")
  expect tab.is_visible("Auto-scheduling was taken off everyone's needs. Undo brings it back.")
  expect revenue_on_queue(tab) == "$950"
  expect tab.texts(css(".news .move")) == ["Hannah comes back", "Tomas moves down"]
  for _ in 0..2 { tab.click("Undo") }
  expect shown_revenue(tab) == "$1,070"
}
