import test_tabs { css, open_tab }
import ./views/helpers {
  open_with_notes, paste_notes, place_all, revenue_on_queue, save_from_another_tab, saved_text,
  shown_revenue,
}

with test_tabs

test "the page opens on the example, with its most telling feature on top" {
  tab = open_tab("/")
  expect tab.texts(css(".face h2")) == ["Multiple locations"]
  expect tab.texts(css(".face .eyebrow")) == ["Feature 1 of 12"]
  expect tab.texts(css(".tally small")) == ["$110 and up", "under $110"]
  expect tab.texts(css(".tally b")) == ["4 of 6", "0 of 6"]
  expect tab.is_visible("Only big spenders need it.")
}

test "revenue is a range until nothing that it depends on is undecided" {
  tab = open_tab("/")

  // Four prospects can afford Business, four more Team, and the last four only Starter.
  expect tab.texts(css(".headline")) == ["$116–$1,228 a month"]
  for _ in 0..12 {
    expect tab.is_visible("Uncertain") and tab.count(css(".headline .uncertain")) == 1
    tab.click("Put it in Starter")
  }

  expect tab.texts(css(".headline")) == ["$348 a month"]
  expect tab.is_visible("Settled") and tab.count(css(".uncertain")) == 0
}

test "README.md's example goes from three lines of notes to a settled $307" {
  tab = open_tab("/")
  tab.click("Use your own interviews")
  paste_notes(tab, "Ada, 250, Single sign-on, Export\nBo, 90, Reports, Export\nCy, 40, Export")
  expect tab.texts(css(".reading")) == ["Adds Ada, Bo and Cy, with 3 new features."]
  tab.click("Add them")
  expect revenue_on_queue(tab) == "$29–$307" and tab.is_visible("Uncertain")
  place_all(tab, [("Single sign-on", "Business"), ("Reports", "Team"), ("Export", "Starter")])
  expect shown_revenue(tab) == "$307" and tab.is_visible("Settled")
}

test "a feature that's put off comes back last" {
  tab = open_tab("/")
  tab.click("Decide later")
  expect tab.texts(css(".face h2")) == ["Payroll export"]
  for _ in 0..11 { tab.click("Put it in Starter") }
  expect tab.texts(css(".face h2")) == ["Multiple locations"]
  expect tab.is_disabled("Decide later")
}

test "every screen fits a phone" {
  tab = open_tab("/")
  tab.resize(390, 800)
  tab.press("3")
  expect not tab.overflows_horizontally(css(".scroller"))
  for screen in ["Interviews", "Queue", "Result"] {
    tab.click(screen)
    expect not tab.overflows_horizontally(css("html"))
  }

  last_plan = tab.bounding_box(css(".plan-head.tier-top"))
  expect last_plan.x + last_plan.width < 390.0
}

test "nothing that's clicked or typed at random breaks the page" {
  set_time_limit(120s)
  open_tab("/").run_random_steps(120)
}

test "a study of sixty prospects and forty features is played to its end" {
  set_time_limit(120s)
  lines = List.filled_by(60, n => "P{n}, {20 + n * 5}, F{n % 40}, F{n * 7 % 40}, F{n * n % 40}")
  tab = open_with_notes(lines.join("\n"))
  tab.click("Queue")
  expect tab.count(css(".crowded .token")) == 60
  for _ in 0..40 { tab.press("2") }
  tab.click("See the result")

  // The budgets of P12 to P59 reach $79.
  expect tab.texts(css(".plan-head"))[1] == "Team $79 48 customers, $3,792"
  expect tab.has_text(css(".ceiling"), "The best table that was found")
}

test "no name is too long for any screen" {
  set_time_limit(120s)
  tab = open_tab("/")
  tab.press("3")
  var text = saved_text(tab)
  for name in ["Wen", "Golden Wok", "Multiple locations", "Payroll export", "Business"] {
    text = text.replace(name, "{name} {"W".repeat(80)}")
  }

  save_from_another_tab(tab, text)
  var spills = List<Text>()
  for width in [1280, 390] {
    tab.resize(width, 800)
    for screen in ["Interviews", "Queue", "Result"] {
      tab.click(screen)
      if tab.overflows_horizontally(css("html, .panel, .deal .option, .face, :has(> table)")) {
        spills.push("{screen} at {width}")
      }
    }
  }

  expect spills == []
}
