// Names that differ only in spaces that nobody can see.
import test_tabs { css }
import ./views/helpers { open_with_notes, paste_notes }

with test_tabs

test "a need is one feature, whatever spaces it was pasted with" {
  tab = open_with_notes(
    "Ada, 250, Audit log\nBo, 90, Audit  log\nCy, 90, Audit\u{a0}log\nDi, 90, Audit log\u{200b}"
  )
  expect tab.texts(css(".features li")) == ["Audit log Needed by 4"]
}

test "a zero-width space isn't a name" {
  tab = open_with_notes("Ada, 250, Audit log")
  paste_notes(tab, "\u{200b}, 90, Audit log")
  expect tab.texts(css(".reading")) == ["Line 1 has no name."] and tab.is_disabled("Add them")
}
