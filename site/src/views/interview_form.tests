// Saving and removing an interview. The field for its needs is tested in needs_field.tests.
import test_tabs { css, open_tab, role }
import ./helpers {
  add_interview, begin_interview, chips, needs_label, open_and_place, open_finished_example,
  revenue_on_queue,
}

with test_tabs

test "a new need joins the queue, and makes settled revenue uncertain again" {
  tab = open_and_place("111111111111")
  add_interview(tab, "Zoe", "250", needs: ["time CLOCK", "Kiosk mode"])
  tab.click("Queue")
  expect tab.texts(css(".face .eyebrow, .face h2")) == ["Feature 13 of 13", "Kiosk mode"]
  expect tab.texts(css(".headline .uncertain")) == ["$377–$547"]
}

test "a need that's typed but not entered is still saved" {
  tab = open_tab("/")
  tab.click("Interviews")
  tab.click("Edit Rosa")
  tab.type(needs_label, "Kiosk mode")
  tab.click("Save")
  expect tab.texts(css(".tag")).last() == "Kiosk mode undecided"
}

test "a half-filled interview isn't saved, and is gone after Cancel" {
  tab = open_tab("/")
  add_interview(tab, " ", "50")
  expect tab.is_visible("Give the prospect a name.")
  tab.click("Cancel")
  add_interview(tab, "Zoe", "", needs: ["Kiosk mode"])
  expect tab.is_visible("Say the most that they'd pay a month.")
  tab.click("Cancel")
  expect tab.is_visible("12 interviews") and tab.is_disabled("Undo")
}

test "a larger budget brings someone back, and a removal can be undone" {
  tab = open_and_place("3")
  tab.click("Interviews")
  tab.click("Edit Wen")
  tab.type("Monthly budget, $", "199")
  tab.click("Save")
  expect tab.texts(css(".stance"))[4] == "Takes Business" and tab.is_visible("12 interviews")
  tab.click("Edit Wen")
  tab.click("Remove")
  expect tab.is_visible("11 interviews")
  tab.click("Undo")
  expect tab.texts(css(".who b"))[4] == "Wen"
}

test "someone who's renamed in the edit that moves them is still reported" {
  tab = open_and_place("3")
  tab.click("Interviews")
  tab.click("Edit Wen")
  tab.type("Name", "Wen Li")
  tab.type("Monthly budget, $", "199")
  tab.click("Save")
  tab.click("Queue")
  expect tab.texts(css(".news .move")) == ["Wen Li comes back"]
  tab.click("Undo")
  expect tab.texts(css(".news .move")) == ["Wen walks away"]
}

test "a picked need that another tab renames or removes isn't saved, and the form stays open" {
  set_time_limit(120s)
  (tab, other) = (open_finished_example(), open_tab("/"))
  for (feature, button, is_refused, features, revenue) in [
    ("Audit log", "Save", true, "12 features", "$1,070"),
    ("Audit log", "Remove", true, "11 features", "$1,020"),
    ("Time clock", "Save", false, "12 features", "$1,149"),
  ] {
    begin_interview(tab, "Zed", "100")
    tab.click(needs_label)
    tab.click(role(:option, "Audit log"))
    other.click("Interviews")
    other.click("Edit {feature}")
    other.type("Name", "Audit trail")
    other.click(button)
    tab.click("Save")
    if is_refused {
      expect tab.has_text(css("dialog"), "Another tab has changed this since you opened it")
      expect chips(tab) == ["Audit log"] and tab.value("Name") == "Zed"
      tab.click("Cancel")
    }

    expect tab.is_visible(if is_refused { "12 interviews" } else { "13 interviews" })
    expect tab.is_visible(features) and revenue_on_queue(tab) == revenue
    if is_refused { other.click("Undo") }
  }
}

test "a form that was refused can be saved once its need has the feature's new name" {
  (tab, other) = (open_finished_example(), open_tab("/"))
  begin_interview(tab, "Zed", "100")
  tab.click(needs_label)
  tab.click(role(:option, "Audit log"))
  other.click("Interviews")
  other.click("Edit Audit log")
  other.type("Name", "Audit trail")
  other.click("Save")
  tab.click("Save")
  expect tab.texts(css("dialog [role=alert]")) == [
    "Another tab has changed this since you opened it, so nothing was saved. Copy what you need, and open it again.",
  ]

  tab.click("Remove: Audit log")
  tab.type(needs_label, "audit trail")
  tab.click("Save")
  expect tab.is_visible("13 interviews") and tab.is_visible("12 features")
  expect revenue_on_queue(tab) == "$1,149"
}
