import test_tabs { BrowserTab, css, role }
import ./helpers {
  kept_prices, open_and_place, open_finished_example, open_with_notes, place_all, saved_text,
  set_cushion, shown_revenue,
}

with test_tabs

fn cautious(tab: BrowserTab) -> Text { tab.texts(css(".today .revenue"))[0] }

// Each row of the offer, with its cells between bars.
fn offer(tab: BrowserTab) -> List<Text> {
  tab.texts(css(".offer td"))
    .filter(cell => not cell.is_empty())
    .chunks(3)
    .map(row => row.join(" | "))
}

fn has_no_offer(tab: BrowserTab) -> Bool {
  tab.is_visible("No allowed prices earn more.") and tab.count(css(".best-prices button")) == 0
}

test "the panel gives cautious revenue, and names everyone who'd be lost" {
  tab = open_finished_example(screen: "Result")
  expect shown_revenue(tab) == "$1,070" and cautious(tab) == "$564"
  expect tab.texts(css(".lost")) == ["You'd lose Priya, Tomas, Grace and Rosa."]

  // Only Ingrid's $256 and Marcus's $208 reach Business, and Leo's $44 and Aiko's $32 Starter.
  set_cushion(tab, "20")
  expect shown_revenue(tab) == "$1,070" and cautious(tab) == "$456"
  expect tab.texts(css(".lost")) == ["You'd lose Priya, Tomas, Omar, Grace, Dev and Rosa."]
  set_cushion(tab, "0")
  expect cautious(tab) == "$1,070" and tab.texts(css(".lost")) == ["You'd lose nobody."]
}

test "a bad cushion is refused with a message, and the study's stays" {
  tab = open_finished_example(screen: "Result")
  set_cushion(tab, "0")
  before = saved_text(tab)
  for typed in ["51", "−1", "-1", "7.5", ""] {
    set_cushion(tab, typed)
    expect tab.texts(css(".settings [role=alert]"))
      == ["The cushion has to be a whole percentage from 0 to 50, so it hasn't changed."]
    expect saved_text(tab) == before and tab.value("Cushion") == "0"
  }

  tab.click("Undo")
  expect tab.value("Cushion") == "10" and tab.count(css(".settings [role=alert]")) == 0
}

test "a refusal stays in sight when the field is left for a tick" {
  tab = open_finished_example(screen: "Result")
  tab.type("Cushion", "51")
  tab.click("Keep this price for Team")
  expect kept_prices(tab) == [false, true, false] and tab.value("Cushion") == "10"
  expect tab.count(css(".settings [role=alert]")) == 1
}

test "the panel has no figures until the queue is empty" {
  tab = open_and_place("323")
  tab.click("Result")
  expect tab.texts(css(".findings"))
    == ["Finish the queue first. The best prices depend on every verdict."]
  expect not tab.has_text(css(".best-prices"), "$") and tab.count(css(".best-prices button")) == 0

  // The form for prices goes by the cushion meanwhile, so that can still be set.
  set_cushion(tab, "0")
  tab.click("Prices")
  expect tab.texts(css(".effect .uncertain")) == ["$626–$1,149", "$626–$1,149"]
}

test "each change to the cushion or a tick is one Undo step, and moves nobody" {
  tab = open_finished_example(screen: "Result")
  table = tab.texts(css(".comparison, .thoughts, .leavers"))
  set_cushion(tab, "25")
  tab.click("Keep this price for Team")
  tab.click("Keep this price for Starter")
  tab.click("Keep this price for Team")
  expect tab.texts(css(".comparison, .thoughts, .leavers")) == table
  for earlier in [[true, true, false], [false, true, false], [false, false, false]] {
    tab.click("Undo")
    expect kept_prices(tab) == earlier and tab.value("Cushion") == "25"
  }

  tab.click("Undo")
  expect tab.value("Cushion") == "10" and shown_revenue(tab) == "$1,070"
}

test "the offer is shown beside today's prices, and using it is one Undo step" {
  tab = open_finished_example(screen: "Result")
  before = saved_text(tab)
  expect offer(tab) == [
    "Starter | $29 4 customers | $27 4 customers",
    "Team | $79 2 customers | $72 2 customers",
    "Business | $199 4 customers | $180 4 customers",
    "Revenue as stated | $1,070 | $972 down $98",
    "Cautious revenue | $564 | $972 up $408",
  ]
  expect tab.texts(css(".offer .move")) == ["Nobody moves"] and not has_no_offer(tab)

  tab.click("Use these prices")
  expect shown_revenue(tab) == "$972" and cautious(tab) == "$972" and has_no_offer(tab)
  expect saved_text(tab)
    == before
      .replace(`"price":29.00`, `"price":27.00`)
      .replace(`"price":79.00`, `"price":72.00`)
      .replace(`"price":199.00`, `"price":180.00`)

  tab.click("Undo")
  expect shown_revenue(tab) == "$1,070" and saved_text(tab) == before
}

test "the offer follows the ticks and the cushion, and the headline doesn't" {
  tab = open_finished_example(screen: "Result")
  tab.click("Keep this price for Business")
  expect shown_revenue(tab) == "$1,070"
    and offer(tab) == [
      "Starter | $29 4 customers | $27 4 customers",
      "Team | $79 2 customers | $72 2 customers",
      "Business | $199 4 customers | $199 4 customers",
      "Revenue as stated | $1,070 | $1,048 down $22",
      "Cautious revenue | $564 | $650 up $86",
    ]

  tab.click("Keep this price for Business")
  set_cushion(tab, "0")
  expect shown_revenue(tab) == "$1,070"
    and offer(tab) == [
      "Starter | $29 4 customers | $30 4 customers",
      "Team | $79 2 customers | $80 2 customers",
      "Business | $199 4 customers | $200 4 customers",
      "Revenue as stated | $1,070 | $1,080 up $10",
      "Cautious revenue | $1,070 | $1,080 up $10",
    ]
}

test "a kept plan can be given another price, which is then the kept one" {
  tab = open_finished_example(screen: "Result")
  tab.click("Keep this price for Business")
  tab.click("Prices")
  tab.type("Price 3", "189.50")
  tab.click("Save")
  expect kept_prices(tab) == [false, false, true]
  expect offer(tab)[2] == "Business | $189.50 4 customers | $189.50 4 customers"
}

test "the offer names who'd move" {
  tab = open_with_notes("Ada, 100, SSO\nBo, 90, Reports\nCy, 80, Export")
  place_all(tab, [("Export", "Starter"), ("Reports", "Team"), ("SSO", "Business")])
  tab.click("Result")
  set_cushion(tab, "0")
  expect offer(tab) == [
    "Starter | $29 1 customer | $64 1 customer",
    "Team | $79 1 customer | $80 1 customer",
    "Business | $199 0 customers | $100 1 customer",
    "Revenue as stated | $108 | $244 up $136",
    "Cautious revenue | $108 | $244 up $136",
  ]
  expect tab.texts(css(".offer .move")) == ["Ada comes back"]
  tab.click("Use these prices")
  tab.click("Queue")
  expect tab.texts(css(".news > *")) == ["The plans cost $64, $80 and $100.", "Ada comes back"]
}

test "the offer says so if revenue as stated wouldn't change" {
  tab = open_with_notes("Ada, 85, SSO\nBo, 36, Export")
  place_all(tab, [("SSO", "Team"), ("Export", "Starter")])
  tab.click("Result")
  expect offer(tab) == [
    "Starter | $29 1 customer | $32 1 customer",
    "Team | $79 1 customer | $76 1 customer",
    "Business | $199 0 customers | $199 0 customers",
    "Revenue as stated | $108 | $108 no change",
    "Cautious revenue | $29 | $108 up $79",
  ]
}

test "there's no offer if no prices are allowed" {
  tab = open_with_notes("Ada, 250, SSO\nBo, 39, Reports")
  place_all(tab, [("Reports", "Team"), ("SSO", "Business")])
  tab.click("Result")
  tab.click("Prices")
  tab.type("Price 2", "35")
  tab.type("Price 3", "40")
  tab.click("Save")
  set_cushion(tab, "0")
  tab.click("Keep this price for Starter")
  tab.click("Keep this price for Business")
  expect shown_revenue(tab) == "$75" and has_no_offer(tab)
}

test "a press that sets a half-entered cushion doesn't use prices that weren't shown" {
  set_time_limit(120s)
  for is_finger in [false, true] {
    tab = open_finished_example(screen: "Result", browser: "{is_finger}")
    tab.type("Cushion", "11")
    if is_finger { tab.tap("Use these prices") } else { tab.click("Use these prices") }
    expect shown_revenue(tab) == "$1,070" and tab.value("Cushion") == "11"
    expect offer(tab)[2] == "Business | $199 4 customers | $178 4 customers"
    tab.close()
  }
}

test "sixty customers are all named on a phone, with the offer and its button in one screenful" {
  set_time_limit(120s)
  names = List.filled_by(60, n => if n == 0 { "W".repeat(60) } else { "Alexandra Montgomery {n}" })
  everyone = "{names[..59].join(", ")} and {names[59]}"
  lines = names.map(name => "{name}, 80, SSO") + ["Ada, 1000000, SSO"]
  tab = open_with_notes(lines.join("\n"))
  place_all(tab, [("SSO", "Team")])
  tab.resize(360, 640)
  tab.click("Result")
  tab.click("Prices")
  tab.type("Plan 3", "W".repeat(24))
  tab.click("Save")
  expect tab.texts(css(".lost")) == ["You'd lose {everyone}."]
  expect tab.texts(css(".offer .move")) == ["{everyone} walk away"]
  expect offer(tab)[1] == "Team | $79 61 customers | $800,000 1 customer"
  expect offer(tab)[2].ends_with("| $199 0 customers | $1,000,000 0 customers")
  expect not tab.overflows_horizontally(css("html, .panel, .setting, :has(> table), .offer td"))
  (table, button) = (tab.bounding_box(css(".offer table")), tab.bounding_box("Use these prices"))
  expect button.y + button.height - table.y <= 640.0
}
