import test_tabs { becomes_true, css, open_tab }
import ./helpers { add_interview, add_notes, needs_label, open_and_place }

with test_tabs

test "the table gives each prospect's needs and choice, and can be searched by need" {
  tab = open_and_place("3")
  tab.click("Interviews")
  expect tab.texts(css(".stance"))[2..5] == ["Takes Business", "Likely takes Starter", "Walks away"]
  tab.type("Search interviews", "phone")
  expect becomes_true(2s, () => tab.texts(css(".who b")) == ["Grace", "Rosa"])
  expect tab.texts(css(".tag"))[3..] == ["Text reminders undecided", "Phone support undecided"]
}

test "a new need joins the queue, and makes settled revenue uncertain again" {
  tab = open_and_place("111111111111")
  add_interview(tab, "Zoe", "250", needs: ["time CLOCK", "Kiosk mode"])
  tab.click("Queue")
  expect tab.texts(css(".face .eyebrow, .face h2")) == ["Feature 13 of 13", "Kiosk mode"]
  expect tab.texts(css(".headline .uncertain")) == ["$377–$547"]
}

test "a need that's typed but not entered is still saved" {
  tab = open_tab("/")
  tab.click("Interviews")
  tab.click("Edit Rosa")
  tab.type(needs_label, "Kiosk mode")
  tab.click("Save")
  expect tab.texts(css(".tag")).last() == "Kiosk mode undecided"
}

test "a half-filled interview isn't saved, and is gone after Cancel" {
  tab = open_tab("/")
  add_interview(tab, " ", "50")
  expect tab.is_visible("Give the prospect a name.")
  tab.click("Cancel")
  add_interview(tab, "Zoe", "", needs: ["Kiosk mode"])
  expect tab.is_visible("Say the most that they'd pay a month.")
  tab.click("Cancel")
  expect tab.is_visible("12 interviews") and tab.is_disabled("Undo")
}

test "a larger budget brings someone back, and a removal can be undone" {
  tab = open_and_place("3")
  tab.click("Interviews")
  tab.click("Edit Wen")
  tab.type("Monthly budget, $", "199")
  tab.click("Save")
  expect tab.texts(css(".stance"))[4] == "Takes Business" and tab.is_visible("12 interviews")
  tab.click("Edit Wen")
  tab.click("Remove")
  expect tab.is_visible("11 interviews")
  tab.click("Undo")
  expect tab.texts(css(".who b"))[4] == "Wen"
}

test "someone who's renamed in the edit that moves them is still reported" {
  tab = open_and_place("3")
  tab.click("Interviews")
  tab.click("Edit Wen")
  tab.type("Name", "Wen Li")
  tab.type("Monthly budget, $", "199")
  tab.click("Save")
  tab.click("Queue")
  expect tab.texts(css(".news .move")) == ["Wen Li comes back"]
  tab.click("Undo")
  expect tab.texts(css(".news .move")) == ["Wen walks away"]
}

test "a need that's a long link doesn't push the Edit buttons out of sight" {
  tab = open_tab("/")
  link = "https://example.com/notes/{"0123456789".repeat(8)}"
  add_notes(tab, "Zoe, 500, {link}")
  (button, panel) = (tab.bounding_box("Edit Zoe"), tab.bounding_box(css(".prospects")))
  expect button.x + button.width <= panel.x + panel.width
}
