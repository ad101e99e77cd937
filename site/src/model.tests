// No claim says what a view draws, or that it asks the rules the right question. So these read the
// page back for drawn studies, and compare it with a model that tries every table. The model
// shares no code with the rules.
import random
import test_tabs { BrowserTab, css, open_tab, wait }
import ./views/helpers { save_from_another_tab, set_cushion, shown_revenue }

with test_tabs

// A rung is 0 for walking away, or 1 to 3 for a plan. A table has each feature's rung, or 0 while
// it's undecided.
data Case { people: List<Person>, table: List<Int> }
data Person { budget: Int, needs: List<Bool> }

const names = ["Ada", "Bo", "Cy"]
const budgets = [9, 10, 29, 30, 99, 100]
const prices = [0, 10, 30, 100]
const plan_names = ["", "Starter", "Team", "Business"]
const tiers = ["", "low", "middle", "top"]

// The draw is fixed, since a test with parameters would load the page hundreds of times.
fn drawn_cases(count: Size, lowest_rung: Int) -> List<Case> {
  var dice = random.new(1)
  List.filled_by(count, _ => Case {
    people: List.filled_by(3, _ => Person {
      budget: budgets[dice.below(budgets.size)],
      needs: List.filled_by(3, _ => dice.below(2) == 0),
    }),
    table: List.filled_by(3, _ => lowest_rung + dice.below(4 - lowest_rung)),
  })
}

fn taken(person: Person, table: [Int]) -> Int {
  for rung in 1..=3 {
    has_needs = [0, 1, 2].all(feature => not person.needs[feature] or table[feature] <= rung)
    if has_needs and prices[rung] <= person.budget { return rung }
  }

  0
}

fn income(people: [Person], table: [Int]) -> Int { people.sum(each => prices[taken(each, table)]) }

fn endings(table: [Int]) -> List<List<Int>> {
  all = List.filled_by(27, n => List.filled_by(3, feature => n / 3.pow(feature) % 3 + 1))
  all.filter(ending => [0, 1, 2].all(at => table[at] == 0 or table[at] == ending[at]))
}

// Every rung that someone could end on, lowest first.
fn fates(person: Person, table: [Int]) -> List<Int> {
  endings(table).map(ending => taken(person, ending)).sorted()
}

fn best_case(people: [Person], table: [Int]) -> Int {
  people.sum(person => prices[fates(person, table).reversed()[0]])
}

fn range_text(people: [Person], table: [Int]) -> Text {
  least = people.sum(person => prices[fates(person, table)[0]])
  most = best_case(people, table)
  if least == most { "${least}" } else { "${least}–${most}" }
}

fn way(from: Int, to: Int) -> Str {
  if from == to { return "" }
  if to == 0 { return "away" }
  if from == 0 { return "back" }
  if to > from { "up" } else { "down" }
}

fn load(tab: BrowserTab, people: [Person], table: [Int]) {
  plans =
    [1, 2, 3].map(rung => "'{tiers[rung]}':\{'name':'{plan_names[rung]}','price':{prices[rung]}\}")
  features = [0, 1, 2].map(id => "\{'id':{id},'name':'F{id}'\}")
  prospects = [0, 1, 2].map(at => {
    needs = [0, 1, 2].filter(id => people[at].needs[id]).map(id => "{id}").join(",")
    "\{'id':{at + 3},'name':'{names[at]}','budget':{people[at].budget},'needs':[{needs}]\}"
  })

  verdicts = [0, 1, 2].filter(id => table[id] > 0).map(id => "[{id},'{tiers[table[id]]}']")
  members = [
    "'plans':\{{plans.join(",")}\}",
    "'features':[{features.join(",")}]",
    "'prospects':[{prospects.join(",")}]",
    "'verdicts':[{verdicts.join(",")}]",
    "'next_id':6",
  ]

  save_from_another_tab(tab, "\{{members.join(",")}\}".replace("'", `"`))
  tab.reload()
  expect tab.count(css(".alert")) == 0
}

fn expect_revenue(tab: BrowserTab, within: Str, people: [Person], table: [Int]) {
  text = range_text(people, table)
  expect tab.texts(css("{within} .revenue")) == [text]
  expect tab.count(css("{within} .uncertain")) == Int(text.contains("–"))
}

fn expect_moves(tab: BrowserTab, within: Str, people: [Person], before: [Int], after: [Int]) {
  for direction in ["up", "back", "down", "away"] {
    said = tab.texts(css("{within} .move.{direction}")).join("")
    for at, person in people {
      expect said.contains(names[at])
        == (way(taken(person, before), taken(person, after)) == direction)
    }
  }
}

fn expect_queue(tab: BrowserTab, people: [Person], table: [Int]) {
  expect_revenue(tab, ".headline", people, table)
  if table.has(0) {
    dealt = tab.texts(css(".face h2"))[0][1..].to_int() else panic("it's named F0, F1 or F2")
    expect table[dealt] == 0
    for rung in 1..=3 {
      var imagined = copy table
      imagined[dealt] = rung
      expect_revenue(tab, ".option.tier-{tiers[rung]}", people, imagined)
      expect_moves(tab, ".option.tier-{tiers[rung]}", people, table, imagined)
    }
  }
}

fn is_settled(people: [Person], table: [Int]) -> Bool {
  people.all(person => fates(person, table).all(fate => fate == taken(person, table)))
}

// No count on the ladder reads as final while anyone could move.
fn expect_rungs(tab: BrowserTab, people: [Person], table: [Int]) {
  (likely, so_far) = if is_settled(people, table) { ("", "") } else { (" likely", " so far") }
  expect tab.texts(css(".rungs small")) == [3, 2, 1, 0].map(rung => {
    count = people.count(person => taken(person, table) == rung)
    if rung == 0 { "{count} of 3{so_far}" } else { "{count}{likely} at ${prices[rung]}" }
  })
}

// The bar ends in gray once the best case has fallen, and the legend then says so without a figure.
fn expect_gray_end(tab: BrowserTab, people: [Person], table: [Int]) {
  at_first = best_case(people, [0, 0, 0])
  is_gray = at_first == 0 or best_case(people, table) < at_first
  expect (tab.attribute(css(".at-stake"), "style") != "width: 100%;") == is_gray
  entries = tab.texts(css(".legend > span")).filter(text => not text.contains("$"))
  expect entries.size == Int(is_gray)
}

// A plan's takings appear, under the bar and in the table, only once nobody could move.
fn expect_takings(tab: BrowserTab, people: [Person], table: [Int]) {
  for rung in 1..=3 {
    count = people.count(person => taken(person, table) == rung)
    head = tab.texts(css(".plan-head.tier-{tiers[rung]} small"))[0]
    legend = tab.texts(css(".legend > span")).filter(text => text.ends_with(plan_names[rung]))
    if is_settled(people, table) {
      expect head == "{count.with_noun("customer", "customers")}, ${count * prices[rung]}"
      expect legend == ["${count * prices[rung]} from {plan_names[rung]}"]
    } else {
      expect head == "{count} likely, so far" and legend.is_empty()
    }
  }
}

fn expect_best_table(tab: BrowserTab, people: [Person], table: [Int]) {
  best = endings([0, 0, 0]).map(ending => income(people, ending)).sorted()[26]
  gain = best - income(people, table)
  if gain > 0 {
    expect tab.texts(css(".ceiling"))
      == ["The best table at these prices earns ${best}, which is ${gain} more."]
    tab.click(css("summary"))
    tab.click("Use this table")
  }

  expect shown_revenue(tab) == "${best}"
  expect tab.texts(css(".ceiling")) == ["No table earns more at these prices."]
}

test "revenue, moves, counts, takings and the bar are what trying every ending gives" {
  set_time_limit(120s)
  tab = open_tab("/")
  for case in drawn_cases(24, 0) {
    load(tab, case.people, case.table)
    expect_queue(tab, case.people, case.table)
    expect_rungs(tab, case.people, case.table)
    tab.click("Result")
    expect_takings(tab, case.people, case.table)
    expect_gray_end(tab, case.people, case.table)
  }
}

test "the table that's offered is the best of all, and using it earns that" {
  set_time_limit(120s)
  tab = open_tab("/")
  for case in drawn_cases(12, 1) {
    load(tab, case.people, case.table)
    tab.click("Result")
    expect_best_table(tab, case.people, case.table)
  }
}

// What these prices earn when every budget is lower by a percentage.
fn income_at(case: Case, dollars: [Int], cushion: Int) -> Int {
  case.people.sum(person => {
    suiting = [1, 2, 3].first_where(rung => {
      [0, 1, 2].all(feature => not person.needs[feature] or case.table[feature] <= rung)
        and dollars[rung] * 100 <= person.budget * (100 - cushion)
    })

    dollars[suiting else 0]
  })
}

// No budget is over $100, so two quarters more than that is as high as a price needs to go.
fn most_income(case: Case, cushion: Int, kept: Int) -> Int {
  choices = [1, 2, 3].map(
    rung => List
      .filled_by(158, price => price)
      .filter(price => rung != kept or price == prices[rung])
  )

  var most = 0
  for low in choices[0] {
    for middle in choices[1].filter(price => price > low and price * 4 >= low * 5) {
      for top in choices[2].filter(price => price * 4 >= middle * 5) {
        most = max(most, income_at(case, [0, low, middle, top], cushion))
      }
    }
  }

  most
}

test "the prices that are offered earn the most of all, and using them gives what was shown" {
  set_time_limit(120s)
  tab = open_tab("/")
  for at, case in drawn_cases(12, 1) {
    (cushion, kept) = ([0, 7, 50][at % 3], at % 4)
    load(tab, case.people, case.table)
    tab.click("Result")
    set_cushion(tab, "{cushion}")
    if kept > 0 { tab.click("Keep this price for {plan_names[kept]}") }
    (today, most) = (income_at(case, prices, cushion), most_income(case, cushion, kept))
    expect tab.texts(css(".today .revenue")) == ["${today}"]
    if most > today {
      shown = tab.texts(css(".offer td:nth-child(3) .amount"))
      dollars = [0] + shown[..3].map(price => price[1..].to_int() else panic("it's whole dollars"))
      expect shown[3..] == ["${income_at(case, dollars, 0)}", "${most}"]
      tab.click("Use these prices")
      expect tab.texts(css(".plan-head strong, .headline .revenue")) == [shown[3]] + shown[..3]
    }

    expect tab.texts(css(".today .revenue")) == ["${most}"]
    expect tab.is_visible("No allowed prices earn more.")

    // Back to the top, or the next reload would scroll down again in the middle of a click.
    tab.click("Queue")
  }
}

// A press turns its switch on with those above it, or off with those below. This gives the
// feature's new rung.
fn after_press(starts_at: Int, pressed: Int) -> Int {
  var has = List.filled_by(4, rung => 0 < starts_at <= rung)
  if has[pressed] { has[..pressed + 1].fill(false) } else { has[pressed..].fill(true) }
  has.find(true) else 0
}

fn expect_rows(tab: BrowserTab, table: [Int]) {
  expect tab.texts(css(".comparison tr:has(.mark)")).sorted() == [0, 1, 2].map(id => {
    cells = ["Undecided Undecided Undecided", "Yes Yes Yes", "No Yes Yes", "No No Yes"][table[id]]
    "F{id} {cells}"
  })
}

fn expect_board(tab: BrowserTab, table: [Int]) {
  for rung in 1..=3 {
    expect tab.texts(css(".plan.tier-{tiers[rung]} .feature")).sorted()
      == [0, 1, 2].filter(id => table[id] == rung).map(id => "F{id}")
  }
}

test "after any presses the table, its figures and the board agree, and each Undo takes one back" {
  set_time_limit(120s)
  tab = open_tab("/")
  var dice = random.new(2)
  for case in drawn_cases(8, 0) {
    load(tab, case.people, case.table)
    tab.click("Result")
    var table = copy case.table, earlier = List<List<Int>>()
    for _ in 0..6 {
      (id, rung) = (dice.below(3), 1 + dice.below(3))
      before = copy table
      tab.click("F{id} in {plan_names[rung]}{if table[id] == 0 { ", undecided" } else { "" }}")
      table[id] = after_press(table[id], rung)
      expect_rows(tab, table)
      expect_revenue(tab, ".headline", case.people, table)
      expect_takings(tab, case.people, table)
      expect_moves(tab, ".news", case.people, before, table)
      earlier.push(before)

      // Otherwise the next click could be the second half of a double one.
      wait(1s)
    }

    tab.click("Queue")
    expect_board(tab, table)
    expect_queue(tab, case.people, table)
    for before in reverse earlier {
      tab.click("Undo")
      expect_board(tab, before)
    }

    expect tab.is_disabled("Undo")
  }
}
