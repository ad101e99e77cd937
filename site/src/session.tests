import json
import test_tabs { css, open_tab }
import ./rules/study { Interview }
import ./views/helpers {
  finishing_keys, press_keys, save_from_another_tab, saved_text, shown_revenue,
}

with test_tabs

test "verdicts outlast a reload" {
  tab = open_tab("/")
  tab.click("Put it in Business")
  tab.reload()
  expect shown_revenue(tab) == "$626–$1,149"
  expect tab.texts(css(".face h2")) == ["Payroll export"]
}

test "undo deals the feature again and moves everyone back, and redo repeats it" {
  tab = open_tab("/")
  expect tab.is_disabled("Undo")
  tab.click("Put it in Business")
  tab.click("Undo")
  expect tab.texts(css(".face h2")) == ["Multiple locations"] and tab.is_disabled("Undo")
  expect tab.texts(css(".news .move")) == ["Wen comes back", "Ingrid, Marcus and Priya move down"]
  tab.click("Redo")
  expect shown_revenue(tab) == "$626–$1,149" and tab.is_disabled("Redo")
}

test "two tabs take turns, and neither can undo the other's verdict" {
  (one, other) = (open_tab("/"), open_tab("/"))
  one.click("Put it in Business")
  other.click("Put it in Team")
  expect one.texts(css(".face .eyebrow")) == ["Feature 3 of 12"]
  expect one.is_disabled("Undo") and not other.is_disabled("Undo")
}

test "a saved study whose prices are out of order is refused, and the page says so" {
  tab = open_tab("/")
  tab.click("Put it in Business")
  text = saved_text(tab)
  expect tab.count(css(".alert")) == 0
  save_from_another_tab(tab, text.replace(`"price":79`, `"price":7`))
  tab.reload()
  expect tab.count(css(".alert")) == 1 and tab.texts(css(".face .eyebrow")) == ["Feature 1 of 12"]
}

test "a study that was saved with two plans of one name keeps its verdicts" {
  tab = open_tab("/")
  tab.click("Put it in Business")
  text = saved_text(tab)
  save_from_another_tab(tab, text.replace(`"Business"`, `"Team"`))
  tab.reload()
  expect tab.count(css(".alert")) == 0 and shown_revenue(tab) == "$626–$1,149"
  tab.click("Put it in Team 2")
  tab.reload()
  expect tab.texts(css(".plan.tier-top .feature")) == ["Multiple locations", "Payroll export"]
}

test "the queue goes on when nothing can be saved" {
  tab = open_tab("/")
  tab.set_storage_full(true)
  tab.click("Put it in Business")
  tab.click("Put it in Team")
  expect tab.texts(css(".face .eyebrow")) == ["Feature 3 of 12"]
  tab.click("Undo")
  expect tab.texts(css(".face .eyebrow")) == ["Feature 2 of 12"]
}

test "Undo in a tab that was asleep doesn't erase what another tab saved" {
  tab = open_tab("/")
  tab.click("Put it in Business")
  text = saved_text(tab)
  newer = text.replace("Golden Wok", "Silver Wok")
  save_from_another_tab(tab, newer, is_heard: false)
  tab.click("Undo")
  expect saved_text(tab) == newer
  expect tab.screen().contains("Another tab had changed the study.")
}

// What another tab has saved, in which the example's ids stand for other features.
fn someone_elses_study() -> Text {
  var other = Study(example().plans)
  other.record(Interview { name: "Ada", budget: 90, needs: List.filled_by(12, n => "F{n}") })
  for feature in copy other.features { other.place(feature.id, :middle) }
  json.encode(other)
}

// Each has the keys that set the scene, the clicks that lead up to it, and the control to press.
const presses: List<(Text, List<Text>, Text)> = [
  ("", [], "Put it in Business"),
  ("", [], "Decide later"),
  ("", [], "Use your own interviews"),
  ("3", [], "Undo"),
  ("3", ["Undo"], "Redo"),
  ("3", ["Change Multiple locations"], "Move to Starter"),
  ("3", ["Change Multiple locations"], "Back to the queue"),
  ("3", ["Interviews"], "Load example"),
  ("111111111111", [], "Deal them again"),
  ("111111111111", ["Result"], "Move Multiple locations to Business"),
  (finishing_keys, ["Result", css("summary")], "Use this table"),
  (finishing_keys, ["Result"], "Use these prices"),
  ("3", ["Result"], "Multiple locations in Team"),
  ("3", ["Result"], "Multiple locations in Business"),
  ("", ["Result"], "Keep this price for Team"),
  ("", ["Interviews"], "Save a file"),
]

test "no press on a screen that's out of date changes the study, and each catches the tab up" {
  set_time_limit(120s)
  newer = someone_elses_study()
  var harmful = List<Text>()
  for (keys, clicks, control) in presses {
    tab = open_tab("/", browser: control)
    press_keys(tab, keys)
    for target in clicks { tab.click(target) }
    save_from_another_tab(tab, newer, is_heard: false)
    tab.click(control)
    is_harmless = saved_text(tab) == newer
      and tab.has_text(css("main"), "F11")
      and tab.downloads().all(file => file.text() == newer)
    if not is_harmless { harmful.push(control) }
    tab.close()
  }

  expect harmful == []
}

test "two tabs share the cushion and the ticks, and one that was asleep erases neither" {
  (one, other) = (open_tab("/"), open_tab("/"))
  for tab in [one, other] { tab.click("Result") }
  helpers.set_cushion(one, "20")
  other.click("Keep this price for Team")
  expect other.value("Cushion") == "20" and one.is_checked("Keep this price for Team")
  other.close()

  newer = saved_text(one).replace(`"cushion":20`, `"cushion":30`)
  save_from_another_tab(one, newer, is_heard: false)
  helpers.set_cushion(one, "5")
  expect saved_text(one) == newer and one.value("Cushion") == "30"
  expect one.screen().contains("Another tab had changed the study.")
}

test "two tabs press the same table, and neither keeps news that's out of date" {
  (one, other) = (open_tab("/"), open_tab("/"))
  for tab in [one, other] { tab.click("Result") }
  one.click("Audit log in Team, undecided")
  expect one.texts(css(".news b")) == ["Audit log goes in Team."]
  other.click("Audit log in Team")
  for tab in [one, other] {
    expect tab.texts(css(".comparison tr:has(.mark)"))[0] == "Audit log No No Yes"
  }

  expect one.texts(css(".news b")) == []
}
