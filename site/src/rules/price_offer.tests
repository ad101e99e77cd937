import ./helpers { study_of }

// Export goes in Starter, Reports in Team and SSO in Business.
fn placed(notes: [(Str, Price, Str)], prices: [Price] = [29, 79, 199]) -> Study {
  var study = study_of(notes).priced_at(Plans {
    low: Plan { name: "Starter", price: prices[0] },
    middle: Plan { name: "Team", price: prices[1] },
    top: Plan { name: "Business", price: prices[2] },
  })

  for at, name in ["Export", "Reports", "SSO"] {
    if study.feature_named(name)?.id is some(id) { study.place(id, Tier.all[at]) }
  }

  study
}

fn without_cushion(take study: Study) -> Study {
  study.set_cushion(0)
  study
}

// The three prices and then their cautious revenue, or nothing if there's no offer.
fn offered(study: Study) -> List<Money> {
  offer = price_offer(study) else return []
  Tier.all.map(tier => Money(offer.plans.price(tier))) + [offer.best.cautious]
}

test "each plan is priced at a budget, and someone comes back" {
  study =
    without_cushion(placed([("Ada", 100, "SSO"), ("Bo", 90, "Reports"), ("Cy", 80, "Export")]))
  expect offered(study) == [64, 80, 100, 244]
  offer = price_offer(study) else panic("there's one")
  expect offer.today.stated == 108 and offer.best.stated == 244
  expect offer.today.customers == [1, 1, 0] and offer.best.customers == [1, 1, 1]
  expect offer.moves.map(move => (move.name, move.direction())) == [("Ada", :back)]
}

test "a tie goes to more customers" {
  study = without_cushion(placed([("Ada", 120, "Reports"), ("Bo", 60, "Reports")]))
  expect offered(study) == [29, 60, 199, 120]
}

test "a plan that has no customers stays as near today's price as it can" {
  expect offered(without_cushion(placed([("Ada", 400, "Reports")]))) == [29, 400, 500, 400]
  expect offered(without_cushion(placed([("Ada", 30, "SSO")]))) == [19, 24, 30, 30]
  expect offered(without_cushion(placed([("Ada", 1_000_000, "Reports")])))
    == [29, 800_000, 1_000_000, 800_000]
}

test "each price that's kept binds the search, cents and all" {
  var study = placed(
    [("Ada", 250, "SSO"), ("Bo", 99.99, "Reports"), ("Cy", 40, "Export"), ("Di", 30, "Export")],
    prices: [0, 49.99, 199],
  )
  expect figures(study).stated == 248.99 and offered(study) == [27, 89, 225, 368]
  study.set_kept(:low, true)
  expect offered(study) == [0, 89, 225, 314]
  study.set_kept(:middle, true)
  expect offered(study) == [0, 49.99, 225, 274.99]
  study.set_kept(:top, true)
  expect offered(study) == []
}

test "there's no offer if no prices are allowed, and two that are kept may be close" {
  var study =
    without_cushion(placed([("Ada", 250, "SSO"), ("Bo", 39, "Reports")], prices: [29, 35, 40]))
  study.set_kept(:low, true)
  study.set_kept(:top, true)
  expect figures(study).stated == 75 and best_prices(study) is none and offered(study) == []
  study.set_kept(:top, false)
  study.set_kept(:middle, true)
  expect offered(study) == [29, 35, 250, 285]
}

test "there's no offer if today's prices aren't allowed, and earn more than any that are" {
  notes: List<(Str, Price, Str)> = [("Ada", 91, "SSO"), ("Bo", 90, "Reports")]
  study = without_cushion(placed(notes, prices: [29, 90, 91]))
  expect best_prices(study)?.middle.price == 72 and offered(study) == []
}

test "there's no offer for nobody, or for more customers at the same revenue" {
  expect offered(placed([])) == []
  notes: List<(Str, Price, Str)> = [("Ada", 120, "Reports"), ("Bo", 60, "Reports")]
  expect offered(without_cushion(placed(notes, prices: [29, 120, 199]))) == []
}
