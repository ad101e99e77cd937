import test_tabs { css, open_tab }

with test_tabs

test "verdicts outlast a reload" {
  tab = open_tab("/")
  tab.click("Put it in Business")
  tab.reload()
  expect tab.texts(css(".headline .revenue")) == ["$626–$1,149"]
  expect tab.texts(css(".face h2")) == ["Payroll export"]
}

test "undo deals the feature again and moves everyone back, and redo repeats it" {
  tab = open_tab("/")
  expect tab.is_disabled("Undo")
  tab.click("Put it in Business")
  tab.click("Undo")
  expect tab.texts(css(".face h2")) == ["Multiple locations"] and tab.is_disabled("Undo")
  expect tab.texts(css(".news .move")) == ["Wen comes back", "Ingrid, Marcus and Priya move down"]
  tab.click("Redo")
  expect tab.texts(css(".headline .revenue")) == ["$626–$1,149"] and tab.is_disabled("Redo")
}

test "two tabs take turns, and neither can undo the other's verdict" {
  (one, other) = (open_tab("/"), open_tab("/"))
  one.click("Put it in Business")
  other.click("Put it in Team")
  expect one.texts(css(".face .eyebrow")) == ["Feature 3 of 12"]
  expect one.is_disabled("Undo") and not other.is_disabled("Undo")
}

test "a saved study whose prices are out of order is refused, and the page says so" {
  tab = open_tab("/")
  tab.click("Put it in Business")
  text = tab.stored(:local, "study") else panic("a verdict is saved")
  expect tab.count(css(".alert")) == 0
  tab.store(:local, "study", text.replace(`"price":79`, `"price":7`))
  tab.reload()
  expect tab.count(css(".alert")) == 1 and tab.texts(css(".face .eyebrow")) == ["Feature 1 of 12"]
}

test "a study that was saved with two plans of one name keeps its verdicts" {
  tab = open_tab("/")
  tab.click("Put it in Business")
  text = tab.stored(:local, "study") else panic("a verdict is saved")
  tab.store(:local, "study", text.replace(`"Business"`, `"Team"`))
  tab.reload()
  expect tab.count(css(".alert")) == 0 and tab.texts(css(".headline .revenue")) == ["$626–$1,149"]
  tab.click("Put it in Team 2")
  tab.reload()
  expect tab.texts(css(".plan.tier-top .feature")) == ["Multiple locations", "Payroll export"]
}

test "the queue goes on when nothing can be saved" {
  tab = open_tab("/")
  tab.set_storage_full(true)
  tab.click("Put it in Business")
  tab.click("Put it in Team")
  expect tab.texts(css(".face .eyebrow")) == ["Feature 3 of 12"]
}

test "Undo in a tab that was asleep doesn't erase what another tab saved" {
  tab = open_tab("/")
  tab.click("Put it in Business")
  text = tab.stored(:local, "study") else panic("a verdict is saved")
  newer = text.replace("Golden Wok", "Silver Wok")
  tab.store(:local, "study", newer, is_heard: false)
  tab.click("Undo")
  expect tab.stored(:local, "study") == newer
}
