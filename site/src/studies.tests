import test_tabs { BrowserTab, css, open_tab }
import ./views/helpers {
  choose_file, kept_prices, open_with_notes, save_from_another_tab, saved_text, set_cushion,
  shown_revenue,
}

with test_tabs

const own_notes = "Ada, 250, SSO\nBo, 30, Export"

test "a blank study says what it needs, on every screen" {
  tab = open_tab("/")
  tab.click("Use your own interviews")
  expect tab.is_visible("0 interviews") and tab.is_visible("0 features")
  for screen in ["Queue", "Result"] {
    tab.click(screen)
    expect tab.is_visible("There's nothing to place yet")
  }
}

test "your own interviews go from notes to a result" {
  tab = open_with_notes(own_notes)
  tab.click("Queue")
  expect not tab.is_visible("Use your own interviews")
  tab.click("Put it in Business")
  tab.click("Put it in Starter")
  tab.click("See the result")
  expect tab.is_visible("$228 a month") and tab.is_visible("No table earns more at these prices.")
  expect tab.is_visible("No single change would win anyone back, or move anyone up.")
}

test "your own interviews aren't replaced without asking" {
  tab = open_with_notes(own_notes)
  tab.click("Load example")
  tab.click("Cancel")
  expect tab.is_visible("2 interviews")
  tab.click("Load example")
  tab.click("Replace")
  expect tab.is_visible("12 interviews")
  tab.click("Undo")
  expect tab.is_visible("2 interviews")
}

test "a saved file opens in a cofounder's browser, and a damaged one changes nothing" {
  mine = open_with_notes(own_notes)
  mine.click("Queue")
  mine.click("Put it in Business")
  mine.click("Interviews")
  mine.click("Save a file")
  text = mine.downloads()[0].text()

  theirs = open_tab("/", browser: "cofounder")
  theirs.click("Interviews")

  // Ada would need a feature that isn't listed, and so could never be decided.
  choose_file(theirs, text.replace(`"needs":[1]`, `"needs":[99]`))
  expect theirs.is_visible("That isn't a study that was saved from this page.")
  expect theirs.is_visible("12 interviews")
  choose_file(theirs, text)
  expect theirs.texts(css(".stance")) == ["Takes Business", "Likely takes Starter"]
}

test "a blank study keeps the prices that were set" {
  tab = open_tab("/")
  tab.click("Edit Team")
  tab.type("Price 2", "50")
  tab.click("Save")
  open_with_notes(own_notes).close()
  expect tab.texts(css(".rungs small"))[1] == "0 likely at $50"
}

test "a file with what the forms would refuse isn't opened" {
  tab = open_with_notes(own_notes)
  tab.click("Save a file")
  text = tab.downloads()[0].text()
  for (from, to) in [
    (`"Export"`, `"SSO"`),
    (`"needs":[1]`, `"needs":[1,1]`),
    (`"Team"`, `""`),
    (`"Team"`, `"Starter"`),
  ] {
    theirs = open_tab("/", browser: "cofounder")
    theirs.click("Interviews")
    choose_file(theirs, text.replace(from, to))
    expect theirs.screen()
      .contains("a name in it is blank or used twice, or a need is listed twice")
    expect theirs.is_visible("12 interviews") and theirs.is_disabled("Undo")
    theirs.close()
  }
}

test "a file's strangers haven't moved, as it's opened, undone or redone" {
  tab = open_with_notes(own_notes)
  tab.click("Save a file")
  text = tab.downloads()[0].text()
  choose_file(tab, text.replace(`"Ada"`, `"Zed"`).replace("250.00", "5").replace("30.00", "5"))
  tab.click("Replace")
  tab.click("Queue")
  expect tab.texts(css(".news .move")) == ["Bo walks away"]
  tab.click("Undo")
  expect tab.texts(css(".news .move")) == ["Bo comes back"]
  tab.click("Redo")
  expect tab.texts(css(".news .move")) == ["Bo walks away"]
}

test "features that were listed before any interview aren't replaced without asking" {
  tab = open_tab("/")
  tab.click("Use your own interviews")
  tab.click("Add a feature")
  tab.type("Name", "Kiosk mode")
  tab.click("Save")
  tab.click("Load example")
  expect tab.count(css("dialog")) == 1
  tab.click("Cancel")
  expect tab.is_visible("1 feature")
}

// Each has the clicks that open a form, and the field that's typed in.
const own_work: List<(List<Text>, Text, Text)> = [
  (["Interviews", "Edit Rosa"], "In their words", "My own words"),
  (["Interviews", "Add a feature"], "Name", "My own feature"),
  (["Interviews", "Edit Audit log"], "Name", "My own name"),
  (["Interviews", "Edit Audit log"], "What it does", "My own summary"),
  (["Use your own interviews", "Add a feature"], "Name", "My first feature"),
  (["Edit Team"], "Plan 2", "My own plan"),
  (["Edit Team"], "Price 2", "87.65"),
]

test "replacing the study asks first just when something that was typed would go" {
  set_time_limit(120s)
  var wrong = List<Text>()
  for (clicks, field, typed) in own_work {
    tab = open_tab("/", browser: typed)
    tab.click("Interviews")
    tab.click("Save a file")
    tab.click("Queue")
    for target in clicks { tab.click(target) }
    tab.type(field, typed)
    tab.click("Save")
    tab.click("Interviews")
    mine = saved_text(tab)
    expect mine.contains(typed)
    for way in ["Start blank", "Load example", "Open a file"] {
      save_from_another_tab(tab, mine)
      if way == "Open a file" {
        choose_file(tab, tab.downloads()[0].text())
      } else {
        tab.click(way)
      }

      has_asked = tab.count(css("dialog")) == 1
      if has_asked { tab.click("Replace") }
      is_gone = not saved_text(tab).contains(typed)
      if has_asked != is_gone { wrong.push("{way}: {typed}") }
    }

    tab.close()
  }

  expect wrong == []
}

// The cushion, and whether each plan's price is kept.
fn settings(tab: BrowserTab) -> (Text, List<Bool>) {
  tab.click("Result")
  (tab.value("Cushion"), kept_prices(tab))
}

test "the cushion and the ticks outlast a reload, and go with a file" {
  tab = open_tab("/")
  tab.click("Use your own interviews")
  expect settings(tab) == ("10", [false, false, false])
  set_cushion(tab, "20")
  tab.click("Keep this price for Starter")
  tab.reload()
  expect settings(tab) == ("20", [true, false, false])

  tab.click("Interviews")
  tab.click("Save a file")
  text = tab.downloads()[0].text()
  tab.click("Start blank")
  tab.click("Replace")
  choose_file(tab, text.replace(`"cushion":20`, `"cushion":51`))
  expect tab.is_visible("That isn't a study that was saved from this page.")
  expect settings(tab) == ("10", [false, false, false])

  tab.click("Interviews")
  choose_file(tab, text)
  expect settings(tab) == ("20", [true, false, false])
}

// The page saved this before it had a cushion.
const file_without_cushion = `{"plans":{"low":{"name":"Starter","price":29.00},"middle":{"name":"Team","price":79.00},"top":{"name":"Business","price":199.00}},"features":[{"id":1,"name":"SSO","summary":""},{"id":3,"name":"Export","summary":""}],"prospects":[{"id":2,"name":"Ada","company":"","quote":"","budget":250.00,"needs":[1]},{"id":4,"name":"Bo","company":"","quote":"","budget":30.00,"needs":[3]}],"verdicts":[[1,"top"],[3,"low"]],"postponed":[],"next_id":5}`

test "a file from before the cushion opens with the same revenue, 10% and nothing kept" {
  tab = open_tab("/")
  tab.click("Result")
  set_cushion(tab, "20")
  tab.click("Keep this price for Team")
  tab.click("Interviews")
  choose_file(tab, file_without_cushion)
  tab.click("Replace")
  expect settings(tab) == ("10", [false, false, false])
  expect shown_revenue(tab) == "$228"
}

test "a cushion or a tick isn't replaced without asking, unless the file has it too" {
  for is_tick in [false, true] {
    tab = open_tab("/", browser: "{is_tick}")
    tab.click("Result")
    if is_tick { tab.click("Keep this price for Business") } else { set_cushion(tab, "0") }
    tab.click("Interviews")
    tab.click("Save a file")
    choose_file(tab, tab.downloads()[0].text())
    expect tab.count(css("dialog")) == 0
    tab.click("Load example")
    tab.click("Replace")
    expect settings(tab) == ("10", [false, false, false])
    tab.close()
  }
}
