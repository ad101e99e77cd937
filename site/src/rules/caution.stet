// What would be earned, and who'd be lost, if every budget were lower by the study's cushion.
import ./choice { Choice, Prospect, bill, cheapest_that_will_do, choose }
import ./cushion { Cushion }
import ./forecast { Forecast, follows, forecast, outlook }
import ./money { Money, Price }
import ./plans { Plans, Verdicts }
import ./study { Study }

// Whether the lower budget reaches the price, with nothing rounded.
pub spec fn reaches(budget: Price, cushion: Cushion, price: Price) -> Bool {
  price.units * 100 <= budget.units * (100 - cushion)
}

// The brief's rule at the lower budget. Like `cheapest_that_will_do`, it calls none of the code.
pub spec fn cautious_choice(
  plans: Plans,
  verdicts: Verdicts,
  prospect: Prospect,
  cushion: Cushion,
) -> Choice {
  fits_low = every need in prospect.needs { verdicts.get(need) is none | some(:low) }
  fits_middle = every need in prospect.needs { verdicts.get(need) is not some(:top) }
  if fits_low and reaches(prospect.budget, cushion, plans.low.price) { return some(:low) }
  if fits_middle and reaches(prospect.budget, cushion, plans.middle.price) { return some(:middle) }
  if reaches(prospect.budget, cushion, plans.top.price) { some(:top) } else { none }
}

pub spec fn cautious_earnings(study: Study, plans: Plans, verdicts: Verdicts) -> Money {
  study.prospects.sum(each => bill(plans, cautious_choice(plans, verdicts, each, study.cushion)))
}

// Prices are whole cents, so rounding down to a cent changes nobody's choice.
pub fn lowered(budget: Price, cushion: Cushion) -> Price {
  claim every price: Price { (price <= result) == reaches(budget, cushion, price) }

  Money.units(budget.units * (100 - cushion) / 100)
}

fn cushioned(prospect: Prospect, cushion: Cushion) -> Prospect {
  Prospect { ..prospect, budget: lowered(prospect.budget, cushion) }
}

fn cushioned_prospects(study: Study) -> List<Prospect> {
  claim every verdicts: Verdicts {
    result.sum(each => bill(study.plans, cheapest_that_will_do(study.plans, verdicts, each)))
      == cautious_earnings(study, study.plans, verdicts)
  }

  claim if study.features.all(feature => study.verdicts.has(feature.id)) {
    result.all(each => each.is_decided(study.verdicts))
  }

  study.prospects.map(each => cushioned(each, study.cushion))
}

pub fn cautious_revenue(study: Study) -> Forecast {
  claim result.likely == cautious_earnings(study, study.plans, study.verdicts)

  // However the rest is decided it stays in the range, which is one figure once the queue is empty.
  claim every later: Verdicts {
    if follows(later, study.verdicts) {
      result.least <= cautious_earnings(study, study.plans, later) <= result.most
    }
  }

  claim if study.features.all(feature => study.verdicts.has(feature.id)) { result.is_certain() }

  // Caution never promises more than the budgets as stated do.
  claim result.likely <= study.prospects.sum(
    each => bill(study.plans, cheapest_that_will_do(study.plans, study.verdicts, each))
  )

  prospects = cushioned_prospects(study)
  range = forecast(study.plans, study.verdicts, prospects)
  prove every later: Verdicts {
    if follows(later, study.verdicts) {
      range.least <= cautious_earnings(study, study.plans, later) <= range.most
    }
  } by {
    prove every each in prospects {
      bill(study.plans, outlook(study.plans, study.verdicts, each).worst)
        <= bill(study.plans, cheapest_that_will_do(study.plans, later, each))
        <= bill(study.plans, outlook(study.plans, study.verdicts, each).best)
    }
  }

  prove every each in study.prospects {
    bill(study.plans, cautious_choice(study.plans, study.verdicts, each, study.cushion))
      <= bill(study.plans, cheapest_that_will_do(study.plans, study.verdicts, each))
  }

  range
}

// Those who take a plan at the budget that they stated, and none at the lower one.
pub fn fragile_customers(study: Study) -> List<Prospect> {
  claim result == study.prospects.filter(each => {
    cheapest_that_will_do(study.plans, study.verdicts, each) is not none
      and cautious_choice(study.plans, study.verdicts, each, study.cushion) is none
  })

  study.prospects.filter(each => {
    choose(study.plans, study.verdicts, each) is not none
      and choose(study.plans, study.verdicts, cushioned(each, study.cushion)) is none
  })
}
