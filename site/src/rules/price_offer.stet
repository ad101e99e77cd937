// The prices that the page offers in place of today's, and what they'd do.
import ./caution { cautious_choice, cautious_earnings, cautious_revenue, lowered, reaches }
import ./choice { Prospect, bill, cheapest_that_will_do }
import ./forecast { revenue }
import ./market { Market }
import ./money { Money, Price }
import ./moves { Move, moves }
import ./plans { NamedPlans, Plan, Plans, Tier }
import ./price_search { Markets, Prices }
import ./study { Study }
import ./takings { likely_customers }

// The rules for prices, written out a second time without the search's helpers.
spec fn are_allowed(study: Study, plans: Plans) -> Bool {
  may_cost(study.plans.low.price, study.kept.low, plans.low.price)
    and may_cost(study.plans.middle.price, study.kept.middle, plans.middle.price)
    and may_cost(study.plans.top.price, study.kept.top, plans.top.price)
    and are_apart(plans.low.price, plans.middle.price, study.kept.low and study.kept.middle)
    and are_apart(plans.middle.price, plans.top.price, study.kept.middle and study.kept.top)
}

spec fn may_cost(today: Price, is_kept: Bool, price: Price) -> Bool {
  if is_kept { price == today } else { price == today or price.units % 100 == 0 }
}

spec fn are_apart(lower: Price, higher: Price, are_both_kept: Bool) -> Bool {
  higher > lower and (are_both_kept or (higher.units - lower.units) * 4 >= lower.units)
}

spec fn earns(study: Study, plans: Plans) -> Money {
  cautious_earnings(study, plans, study.verdicts)
}

spec fn wins(study: Study, plans: Plans) -> Int {
  study.prospects.count(
    each => cautious_choice(plans, study.verdicts, each, study.cushion) is not none
  )
}

spec fn gap(one: Price, other: Price) -> Int { (one.units - other.units).abs() }

// Of two prices that differ, whether the first is nearer today's, or as near and lower.
spec fn is_nearer(today: Price, one: Price, other: Price) -> Bool {
  gap(one, today) < gap(other, today) or (gap(one, today) == gap(other, today) and one < other)
}

spec fn are_better(study: Study, one: Plans, other: Plans) -> Bool {
  if earns(study, one) != earns(study, other) { return earns(study, one) > earns(study, other) }
  if wins(study, one) != wins(study, other) { return wins(study, one) > wins(study, other) }
  if one.low.price != other.low.price {
    return is_nearer(study.plans.low.price, one.low.price, other.low.price)
  }

  if one.middle.price != other.middle.price {
    return is_nearer(study.plans.middle.price, one.middle.price, other.middle.price)
  }

  is_nearer(study.plans.top.price, one.top.price, other.top.price)
}

// How many would take this plan at this price, whatever the others cost.
spec fn cautious_buyers(study: Study, prospects: [Prospect], tier: Tier, price: Price) -> Int {
  prospects.count(
    each => each.lowest_fit(study.verdicts) == tier and reaches(each.budget, study.cushion, price)
  )
}

spec fn is_market_for(market: Market, study: Study, tier: Tier) -> Bool {
  market.today == study.plans.price(tier)
    and market.is_kept == study.kept.has(tier)
    and every price: Price {
      market.buyers(price) == cautious_buyers(study, study.prospects, tier, price)
    }
}

fn market(study: Study, tier: Tier) -> Market {
  claim is_market_for(result, study, tier)

  Market {
    today: study.plans.price(tier),
    is_kept: study.kept.has(tier),
    budgets: study.prospects
      .filter(prospect => prospect.lowest_fit(study.verdicts) == tier)
      .map(prospect => lowered(prospect.budget, study.cushion)),
  }
}

proof fn choices_by_plan(study: Study, prospects: [Prospect], plans: Plans) {
  spec low = cautious_buyers(study, prospects, :low, plans.low.price)
  spec middle = cautious_buyers(study, prospects, :middle, plans.middle.price)
  spec top = cautious_buyers(study, prospects, :top, plans.top.price)
  claim prospects.count(
    each => cautious_choice(plans, study.verdicts, each, study.cushion) is not none
  ) == low + middle + top
  claim prospects.sum(
    each => bill(plans, cautious_choice(plans, study.verdicts, each, study.cushion))
  ).units
    == plans.low.price.units * low + plans.middle.price.units * middle + plans.top.price.units * top

  if prospects.size > 0 { choices_by_plan(study, prospects[1..], plans) }
}

spec fn prices_of(plans: Plans) -> Prices {
  Prices { low: plans.low.price, middle: plans.middle.price, top: plans.top.price }
}

// The search judges these prices just as the rules above do.
spec fn agree_on(markets: Markets, study: Study, plans: Plans) -> Bool {
  markets.allow(prices_of(plans)) == are_allowed(study, plans)
    and markets.income(prices_of(plans)) == earns(study, plans).units
    and markets.buyers(prices_of(plans)) == wins(study, plans)
}

fn markets(study: Study) -> Markets {
  claim every plans: Plans { agree_on(result, study, plans) }

  found = Markets {
    low: market(study, :low),
    middle: market(study, :middle),
    top: market(study, :top),
  }

  prove every plans: Plans { agree_on(found, study, plans) } by {
    choices_by_plan(study, study.prospects, plans)
  }

  found
}

fn best_prices(study: Study) -> NamedPlans? {
  claim if result is some(best) {
    are_allowed(study, best)
      and every tier: Tier { best.at(tier).name == study.plans.at(tier).name }
  }

  claim every other: Plans {
    if are_allowed(study, other) { result is some(best) and not are_better(study, other, best) }
  }

  best = try markets(study).best()
  Plans {
    low: Plan { ..study.plans.low, price: best.low },
    middle: Plan { ..study.plans.middle, price: best.middle },
    top: Plan { ..study.plans.top, price: best.top },
  }
}

// One side of the offer. `customers` has each plan's, from the cheapest up, at the stated budgets.
pub data Figures { plans: Plans, customers: [Int; 3], stated: Money, cautious: Money }

spec fn describes(figures: Figures, study: Study) -> Bool {
  figures.plans == study.plans
    and figures.cautious == earns(study, study.plans)
    and figures.stated == study.prospects.sum(
      each => bill(study.plans, cheapest_that_will_do(study.plans, study.verdicts, each))
    )
    and every tier: Tier {
      figures.customers[Int(tier)] == study.prospects.count(
        each => cheapest_that_will_do(study.plans, study.verdicts, each) == tier
      )
    }
}

fn figures(study: Study) -> Figures {
  claim describes(result, study)

  Figures {
    plans: study.plans,
    customers: [
      likely_customers(study, Tier.low),
      likely_customers(study, Tier.middle),
      likely_customers(study, Tier.top),
    ],
    stated: revenue(study.plans, study.verdicts, study.prospects),
    cautious: cautious_revenue(study).likely,
  }
}

// "Use these prices" gives the study `plans`.
pub data PriceOffer { plans: NamedPlans, today: Figures, best: Figures, moves: List<Move> }

// The figures are only final, and so only shown, once the queue is empty.
pub fn price_offer(study: Study) -> PriceOffer? {
  // No allowed prices have more cautious revenue than those offered, or than today's if none are.
  claim every other: Plans {
    if are_allowed(study, other) {
      match result {
        some(offer) => earns(study, other) <= earns(study, offer.plans)
        none => earns(study, other) <= earns(study, study.plans)
      }
    }
  }

  // The offered prices are allowed, earn more than today's, and win every tie.
  claim if result is some(offer) {
    are_allowed(study, offer.plans)
      and earns(study, offer.plans) > earns(study, study.plans)
      and every other: Plans {
        not (are_allowed(study, other) and are_better(study, other, offer.plans))
      }
  }

  // Using them renames nothing, and gives just the figures and moves that were shown.
  claim if result is some(offer) {
    every tier: Tier { offer.plans.at(tier).name == study.plans.at(tier).name }
  }

  claim if result is some(offer) and study.priced_at(offer.plans) returns repriced {
    describes(offer.today, study)
      and describes(offer.best, repriced)
      and offer.moves == moves(study, repriced)
  }

  plans = try best_prices(study)
  repriced = study.priced_at(plans)
  (today, best) = (figures(study), figures(repriced))
  if best.cautious <= today.cautious { return none }
  PriceOffer { plans, today, best, moves: moves(study, repriced) }
}
