// What all the forms have to do, so that nobody's work is lost.
import test_tabs { css, open_tab }

with test_tabs

test "saving an interview doesn't undo what another tab has changed in it" {
  (one, other) = (open_tab("/"), open_tab("/"))
  for tab in [one, other] {
    tab.click("Interviews")
    tab.click("Edit Wen")
  }

  other.type("Monthly budget, $", "500")
  other.click("Save")
  one.type("Company", "Silver Wok")
  one.click("Save")
  expect other.texts(css("tbody tr"))[0].starts_with("Wen Golden Wok $500")
}
