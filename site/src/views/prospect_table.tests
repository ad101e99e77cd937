import test_tabs { becomes_true, css, open_tab }
import ./helpers { add_notes, open_and_place }

with test_tabs

test "the table gives each prospect's needs and choice, and can be searched by need" {
  tab = open_and_place("3")
  tab.click("Interviews")
  expect tab.texts(css(".stance"))[2..5] == ["Takes Business", "Likely takes Starter", "Walks away"]
  tab.type("Search interviews", "phone")
  expect becomes_true(2s, () => tab.texts(css(".who b")) == ["Grace", "Rosa"])
  expect tab.texts(css(".tag"))[3..] == ["Text reminders undecided", "Phone support undecided"]
}

test "a need that's a long link doesn't push the Edit buttons out of sight" {
  tab = open_tab("/")
  link = "https://example.com/notes/{"0123456789".repeat(8)}"
  add_notes(tab, "Zoe, 500, {link}")
  (button, panel) = (tab.bounding_box("Edit Zoe"), tab.bounding_box(css(".prospects")))
  expect button.x + button.width <= panel.x + panel.width
}
