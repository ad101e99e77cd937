import test_tabs { css, open_tab }

with test_tabs

test "pasted notes are checked as they're typed, and added as one step" {
  tab = open_tab("/")
  tab.click("Interviews")
  tab.click("Paste notes")
  expect tab.is_disabled("Add them")
  tab.type(css("#notes"), "Ada, 500, Kiosk, time clock\nBo, 1,200")
  expect tab.has_text(css(".reading"), "Line 2 has a number for a need")
    and tab.is_disabled("Add them")
  tab.type(css("#notes"), "Ada, 500, Kiosk, time clock\nBo, 1200, kiosk")
  expect tab.texts(css(".reading")) == ["Adds Ada and Bo, with 1 new feature."]
  tab.click("Add them")
  expect tab.texts(css(".who b"))[..3] == ["Bo", "Ada", "Ingrid"] and tab.is_visible("13 features")
  tab.click("Undo")
  expect tab.is_visible("12 interviews") and tab.is_visible("12 features")
}
