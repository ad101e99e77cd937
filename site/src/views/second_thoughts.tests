import test_tabs { BrowserTab, css }
import ./helpers {
  open_and_place, open_finished_example, open_with_notes, place_all, shown_revenue,
}

with test_tabs

test "when no single change earns more, the closest calls are shown" {
  tab = open_finished_example()
  tab.click("See the result")

  // Sign-on keeps Ingrid and Priya on Business, so Wen's $79 comes at the cost of $120 from Marcus.
  // Auto-scheduling is the same trade, of Hannah for Tomas. So nothing here is better.
  expect tab.texts(css(".lead"))
    == ["No single change would earn more. These are the closest calls."]
  expect tab.texts(css(".suggestion .gain")) == ["−$41", "−$41"]
  expect tab.texts(css(".suggestion .change"))
    == ["Multiple locations Business to Team", "Auto-scheduling Business to Team"]
}

test "a suggestion that's taken earns what it said" {
  tab = open_and_place("111111111111")
  tab.click("See the result")

  expect tab.texts(css(".lead")) == ["Each figure is for that change alone, so they don't add up."]
  expect tab.count(css(".suggestion")) == 4

  // Ingrid, Marcus and Priya each pay $170 more, and Wen's $29 is lost.
  expect tab.texts(css(".suggestion .change"))[0] == "Multiple locations Starter to Business"
  expect tab.texts(css(".suggestion .gain"))[..2] == ["+$481", "+$340"]
  expect tab.texts(css(".suggestion .move"))[..2]
    == ["Ingrid, Marcus and Priya move up", "Wen walks away"]
  tab.double_click("Move Multiple locations to Business")
  expect shown_revenue(tab) == "$829"
}

test "nothing is suggested while a feature is undecided" {
  tab = open_and_place("11111111111")
  tab.click("Result")
  expect tab.count(css(".suggestion, .best")) == 0
    and tab.has_text(css(".lead"), "Finish the queue first.")
}

test "a better table is offered where no single change would help" {
  tab = open_finished_example()
  tab.click("See the result")
  expect tab.texts(css(".ceiling"))
    == ["The best table at these prices earns $1,120, which is $50 more."]
  tab.click(css("summary"))

  // Marcus and Tomas stay on Business for another reason, and $79 + $29 is traded for 2 × $79.
  expect tab.texts(css(".recipe .change")) == [
    "Multiple locations Business to Team",
    "Auto-scheduling Business to Team",
    "Audit log Team to Business",
    "API access Starter to Business",
  ]
  expect tab.texts(css(".recipe .move")) == ["Wen and Hannah come back", "Omar and Dev walk away"]
  tab.click("Use this table")
  expect shown_revenue(tab) == "$1,120"
  expect tab.texts(css(".ceiling")) == ["No table earns more at these prices."]
  tab.click("Undo")
  expect shown_revenue(tab) == "$1,070"
}

test "a suggestion, the best table and a new price name everyone who'd move" {
  tab = open_with_notes(
    ["Ada", "Bo", "Cy", "Di", "Ed", "Flo"].map(name => "{name}, 100, SSO").join("\n")
  )
  place_all(tab, [("SSO", "Starter")])
  tab.click("Result")
  expect shown_revenue(tab) == "$174"
  expect tab.texts(css(".suggestion .gain")) == ["+$300"]
  tab.click(css("summary"))
  expect tab.texts(css(".suggestion .move, .recipe .move"))
    == List.filled(2, "Ada, Bo, Cy, Di, Ed and Flo move up")
  tab.click("Prices")
  tab.type("Price 1", "101")
  tab.type("Price 2", "150")
  expect tab.texts(css(".effect .move")) == ["Ada, Bo, Cy, Di, Ed and Flo walk away"]
  tab.click("Cancel")

  // Other lists are still cut short.
  tab.click("Move SSO to Team")
  tab.click("Queue")
  expect tab.texts(css(".news .move")) == ["Ada, Bo, Cy and 3 others move up"]
}

// The people in each of the sentences, which all end in a verb of two words.
fn named_in(tab: BrowserTab, within: Str) -> List<List<Text>> {
  tab.texts(css("{within} .move")).map(text => {
    who = text.cut_last(' ').0.cut_last(' ').0
    who.replace(" and ", ", ").split_text(", ").list().map(name => Text(name))
  })
}

const phone_width = 360
const phone_height = 640

// Whether one screenful has all of the button, and the top of what it's about.
fn is_within_reach(tab: BrowserTab, subject: Str, button: Str) -> Bool {
  (top, box) = (tab.bounding_boxes(css(subject))[0], tab.bounding_box(button))
  box.x + box.width <= F64(phone_width) and box.y + box.height - top.y <= F64(phone_height)
}

test "sixty prospects are all named on a phone, with each button in reach" {
  set_time_limit(120s)
  names = List.filled_by(60, n => if n == 0 { "W".repeat(60) } else { "Alexandra Montgomery {n}" })
  (richer, poorer) = (names[..40], names[40..])
  lines = richer.map(name => "{name}, 100, SSO") + poorer.map(name => "{name}, 30, SSO")
  tab = open_with_notes(lines.join("\n"))
  place_all(tab, [("SSO", "Starter")])
  tab.resize(phone_width, phone_height)
  tab.click("Result")
  tab.click(css("summary"))
  expect named_in(tab, ".suggestion") == [richer, poorer]
  expect named_in(tab, ".recipe") == [richer, poorer]
  expect not tab.overflows_horizontally(css("html, .panel, .movers"))
  expect is_within_reach(tab, ".suggestion", "Move SSO to Team")
  expect is_within_reach(tab, ".best", "Use this table")

  tab.click("Prices")
  tab.type("Price 1", "101")
  tab.type("Price 2", "150")
  expect named_in(tab, ".effect") == [names]
  expect not tab.overflows_horizontally(css("dialog, .effect"))
  expect is_within_reach(tab, "dialog", "Save")
}
