// What each plan brings in.
import ./choice { Choice, Prospect, bill, cheapest_that_will_do, choose }
import ./forecast { follows, forecast, outlook }
import ./money { Money }
import ./plans { Plans, Tier, Verdicts }
import ./study { Study }

// How many prospects would make this choice under these verdicts.
spec fn takers(plans: Plans, verdicts: Verdicts, prospects: [Prospect], choice: Choice) -> Int {
  prospects.count(prospect => cheapest_that_will_do(plans, verdicts, prospect) == choice)
}

pub fn likely_customers(study: Study, choice: Choice) -> Int {
  claim result == takers(study.plans, study.verdicts, study.prospects, choice)

  study.prospects.count(prospect => choose(study.plans, study.verdicts, prospect) == choice)
}

// A count of customers may only be shown as final if this is true.
pub fn is_everyone_settled(study: Study) -> Bool {
  claim if study.features.all(feature => study.verdicts.has(feature.id)) { result }

  study.prospects.all(prospect => outlook(study.plans, study.verdicts, prospect).is_settled())
}

// No later verdict then changes how many take any plan, or how many walk away.
pub proof fn counts_hold(study: Study, choice: Choice, later: Verdicts) {
  require follows(later, study.verdicts)

  claim if is_everyone_settled(study) {
    likely_customers(study, choice) == takers(study.plans, later, study.prospects, choice)
  }
}

// No plan has a figure of its own while anyone could still move.
pub fn takings(study: Study, tier: Tier) -> Money? {
  claim if result is some(amount) {
    amount == bill(study.plans, tier) * takers(study.plans, study.verdicts, study.prospects, tier)
  }

  // It's only held back for someone who isn't settled, so a finished table always has it.
  claim if result is none {
    any prospect in study.prospects {
      not outlook(study.plans, study.verdicts, prospect).is_settled()
    }
  }

  claim if study.features.all(feature => study.verdicts.has(feature.id)) { result is not none }

  if is_everyone_settled(study) {
    Money(study.plans.price(tier)) * likely_customers(study, tier)
  } else {
    none
  }
}

// Once a plan's takings are given, no later verdict changes them, or its number of customers.
pub proof fn takings_hold(study: Study, tier: Tier, later: Verdicts) {
  require follows(later, study.verdicts)

  claim if takings(study, tier) is some(amount) {
    amount == bill(study.plans, tier) * takers(study.plans, later, study.prospects, tier)
      and likely_customers(study, tier) == takers(study.plans, later, study.prospects, tier)
  }
}

// The plans' figures are given all together, and add up to a revenue that's called certain.
pub proof fn takings_add_up(study: Study) {
  spec whole = forecast(study.plans, study.verdicts, study.prospects)
  claim match (takings(study, :low), takings(study, :middle), takings(study, :top)) {
    (some(low), some(middle), some(top)) => whole.is_certain() and low + middle + top == whole.least
    (none, none, none) => true
    else => false
  }

  bills_by_plan(study.plans, study.verdicts, study.prospects)
}

proof fn bills_by_plan(plans: Plans, verdicts: Verdicts, prospects: [Prospect]) {
  claim prospects.sum(each => bill(plans, cheapest_that_will_do(plans, verdicts, each)))
    == bill(plans, Tier.low) * takers(plans, verdicts, prospects, :low)
      + bill(plans, Tier.middle) * takers(plans, verdicts, prospects, :middle)
      + bill(plans, Tier.top) * takers(plans, verdicts, prospects, :top)

  if prospects.size > 0 { bills_by_plan(plans, verdicts, prospects[1..]) }
}
