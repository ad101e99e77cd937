import test_tabs { BrowserTab, css }
import ./helpers { open_and_place, set_cushion }

with test_tabs

fn open_finished_example() -> BrowserTab {
  tab = open_and_place("323311112211")
  tab.click("Result")
  tab
}

fn headline(tab: BrowserTab) -> Text { tab.texts(css(".headline .revenue"))[0] }

fn cautious(tab: BrowserTab) -> Text { tab.texts(css(".today .revenue"))[0] }

fn ticks(tab: BrowserTab) -> List<Bool> {
  ["Starter", "Team", "Business"].map(plan => tab.is_checked("Keep this price for {plan}"))
}

test "the panel gives cautious revenue, and names everyone who'd be lost" {
  tab = open_finished_example()
  expect headline(tab) == "$1,070" and cautious(tab) == "$564"
  expect tab.texts(css(".lost")) == ["You'd lose Priya, Tomas, Grace and Rosa."]

  // Only Ingrid's $256 and Marcus's $208 reach Business, and Leo's $44 and Aiko's $32 Starter.
  set_cushion(tab, "20")
  expect headline(tab) == "$1,070" and cautious(tab) == "$456"
  expect tab.texts(css(".lost")) == ["You'd lose Priya, Tomas, Omar, Grace, Dev and Rosa."]
  set_cushion(tab, "0")
  expect cautious(tab) == "$1,070" and tab.texts(css(".lost")) == ["You'd lose nobody."]
}

test "a bad cushion is refused with a message, and the study's stays" {
  tab = open_finished_example()
  set_cushion(tab, "0")
  before = tab.stored(:local, "study")
  for typed in ["51", "−1", "-1", "7.5", ""] {
    set_cushion(tab, typed)
    expect tab.texts(css(".settings [role=alert]"))
      == ["The cushion has to be a whole percentage from 0 to 50, so it hasn't changed."]
    expect tab.stored(:local, "study") == before and tab.value("Cushion") == "0"
  }

  tab.click("Undo")
  expect tab.value("Cushion") == "10" and tab.count(css(".settings [role=alert]")) == 0
}

test "the panel has no figures until the queue is empty" {
  tab = open_and_place("323")
  tab.click("Result")
  expect tab.texts(css(".findings"))
    == ["Finish the queue first. The best prices depend on every verdict."]
  expect not tab.has_text(css(".best-prices"), "$") and tab.count(css(".best-prices button")) == 0

  // The form for prices goes by the cushion meanwhile, so that can still be set.
  set_cushion(tab, "0")
  tab.click("Prices")
  expect tab.texts(css(".effect .uncertain")) == ["$626–$1,149", "$626–$1,149"]
}

test "each change to the cushion or a tick is one Undo step, and moves nobody" {
  tab = open_finished_example()
  table = tab.texts(css(".comparison, .advice"))
  set_cushion(tab, "25")
  tab.click("Keep this price for Team")
  tab.click("Keep this price for Starter")
  tab.click("Keep this price for Team")
  expect tab.texts(css(".comparison, .advice")) == table
  for earlier in [[true, true, false], [false, true, false], [false, false, false]] {
    tab.click("Undo")
    expect ticks(tab) == earlier and tab.value("Cushion") == "25"
  }

  tab.click("Undo")
  expect tab.value("Cushion") == "10" and headline(tab) == "$1,070"
}
