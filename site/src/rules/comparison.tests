import ./helpers { id_of, study_of }
import ./plans { Plan, Plans }

fn downloaded(study: Study) -> List<Text> {
  csv.rows(comparison_csv(study), ',').map(cells => cells.join(" | "))
}

test "the download says what's undecided, and gives a range until it's settled" {
  var study = study_of([("Ada", 100, "SSO, =API"), ("Bo", 30, "=API"), ("Cy", 40, "=API")])
  study.place(id_of(study, "=API"), :middle)
  expect downloaded(study) == [
    "Feature | Starter | Team | Business",
    "Price a month | $10 | $30 | $100",
    "'=API | No | Yes | Yes",
    "SSO | Undecided | Undecided | Undecided",
    "Customers | 0 likely, so far | 3 likely, so far | 0 likely, so far",
    "Revenue a month | $90–$160 | Uncertain | ",
  ]

  study.place(id_of(study, "SSO"), :top)
  expect downloaded(study)[3..] == [
    "SSO | No | No | Yes",
    "Customers | 0 customers, $0 | 2 customers, $60 | 1 customer, $100",
    "Revenue a month | $160 | Settled | ",
  ]
}

test "a name that a spreadsheet would turn into a date or a number is marked as words" {
  study = study_of([("Ada", 100, "24/7")])
  by_seats = study.priced_at(Plans { ..study.plans, low: Plan { name: "1-5", price: 10 } })
  expect downloaded(by_seats)[..3] == [
    "Feature | '1-5 | Team | Business",
    "Price a month | $10 | $30 | $100",
    "'24/7 | Undecided | Undecided | Undecided",
  ]
}

// The verdicts that pressing each of a row's cells would give, from the cheapest plan up.
fn presses_on(verdict: Tier?) -> List<Tier?> {
  var verdicts = Verdicts()
  if verdict is some(lowest) { verdicts[7] = lowest }
  Tier.all.map(tier => verdict_after_press(verdicts, 7, tier))
}

test "a dash or stripes starts a feature in that plan, and a tick starts it in the next" {
  expect presses_on(none) == [Tier.low, Tier.middle, Tier.top]
  expect presses_on(Tier.top) == [Tier.low, Tier.middle, none]
  expect presses_on(Tier.middle) == [Tier.low, Tier.top, none]
  expect presses_on(Tier.low) == [Tier.middle, Tier.top, none]
}
