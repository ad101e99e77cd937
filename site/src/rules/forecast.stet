// What can be said about choices and revenue while some features are still undecided.
import ./choice { Choice, Prospect, bill, cheapest_that_will_do, choose, paid }
import ./money { Money }
import ./plans { FeatureId, Plans, Tier, Verdicts }

// Whether `later` could come from `verdicts` by deciding more features, and changing no verdict.
pub spec fn follows(later: Verdicts, verdicts: Verdicts) -> Bool {
  every id, tier in verdicts { later.get(id) == tier }
}

// Where a prospect stands now, and the lowest and highest that they could still end up.
pub data Outlook { worst: Choice, likely: Choice, best: Choice }

pub fn Outlook.is_settled(self) -> Bool { @worst == @best }

pub fn highest_affordable(plans: Plans, prospect: Prospect) -> Choice {
  claim every tier: Tier {
    (bill(plans, tier) <= prospect.budget)
      == (result is some(highest) and Int(tier) <= Int(highest))
  }

  if plans.top.price <= prospect.budget { return Tier.top }
  if plans.middle.price <= prospect.budget { return Tier.middle }
  if plans.low.price <= prospect.budget { Tier.low } else { none }
}

pub fn outlook(plans: Plans, verdicts: Verdicts, prospect: Prospect) -> Outlook {
  claim result.likely == choose(plans, verdicts, prospect)
  claim if prospect.is_decided(verdicts) { result.is_settled() }

  likely = choose(plans, verdicts, prospect)

  // Deciding more can only ask more of someone, so whoever has walked away stays away.
  if likely is none or prospect.is_decided(verdicts) {
    return Outlook { worst: likely, likely, best: likely }
  }

  best = highest_affordable(plans, prospect)
  Outlook { worst: if best == Tier.top { likely } else { none }, likely, best }
}

pub proof fn outlook_holds(plans: Plans, verdicts: Verdicts, prospect: Prospect, later: Verdicts) {
  require follows(later, verdicts)

  spec foreseen = outlook(plans, verdicts, prospect)
  spec taken = choose(plans, later, prospect)
  claim paid(plans, foreseen.worst) <= paid(plans, taken) <= paid(plans, foreseen.best)
  claim if foreseen.is_settled() { taken == foreseen.likely }
}

// Whether `later` keeps the verdicts, and gives all of the prospect's undecided needs to one plan.
spec fn gives_the_rest_to(
  tier: Tier,
  later: Verdicts,
  verdicts: Verdicts,
  needs: [FeatureId],
) -> Bool {
  follows(later, verdicts) and every need in needs { verdicts.has(need) or later.get(need) == tier }
}

// A prospect's worst and best are their own, and not just safe bounds, since each can happen. So
// whoever isn't called settled really could go either way.
pub proof fn outlook_is_tight(plans: Plans, verdicts: Verdicts, prospect: Prospect) {
  spec foreseen = outlook(plans, verdicts, prospect)
  claim foreseen.is_settled() or foreseen.worst != foreseen.best
  claim any tier: Tier {
    every later: Verdicts {
      if gives_the_rest_to(tier, later, verdicts, prospect.needs) {
        cheapest_that_will_do(plans, later, prospect) == foreseen.worst
      }
    }
  }

  claim any tier: Tier {
    every later: Verdicts {
      if gives_the_rest_to(tier, later, verdicts, prospect.needs) {
        cheapest_that_will_do(plans, later, prospect) == foreseen.best
      }
    }
  }
}

// What these prospects pay in all. While features are undecided, show a `forecast` instead.
pub fn revenue(plans: Plans, verdicts: Verdicts, prospects: [Prospect]) -> Money {
  claim result
    == prospects.sum(prospect => bill(plans, cheapest_that_will_do(plans, verdicts, prospect)))

  prospects.sum(prospect => Money(paid(plans, choose(plans, verdicts, prospect))))
}

// Revenue can't end up below `least` or above `most`. Each end takes every prospect at their own
// worst or best, so it may be that no one table reaches it.
pub data Forecast { least: Money, likely: Money, most: Money }

pub fn Forecast.is_certain(self) -> Bool { @least == @most }

pub fn forecast(plans: Plans, verdicts: Verdicts, prospects: [Prospect]) -> Forecast {
  // The ends are exactly the sums of each prospect's worst and best, which `outlook_holds` and
  // `outlook_is_tight` pin from either side.
  claim result.least == prospects.sum(each => bill(plans, outlook(plans, verdicts, each).worst))
  claim result.most == prospects.sum(each => bill(plans, outlook(plans, verdicts, each).best))
  claim result.likely == revenue(plans, verdicts, prospects)

  claim result.least <= result.likely <= result.most
  claim result.most <= prospects.sum(prospect => Money(prospect.budget))
  claim if prospects.all(prospect => prospect.is_decided(verdicts)) { result.is_certain() }

  Forecast {
    least: prospects.sum(prospect => Money(paid(plans, outlook(plans, verdicts, prospect).worst))),
    likely: revenue(plans, verdicts, prospects),
    most: prospects.sum(prospect => Money(paid(plans, outlook(plans, verdicts, prospect).best))),
  }
}

// However the rest is decided, revenue stays in the range. So if it's called certain, it can't
// move.
pub proof fn forecast_holds(
  plans: Plans,
  verdicts: Verdicts,
  prospects: [Prospect],
  later: Verdicts,
) {
  require follows(later, verdicts)

  spec foreseen = forecast(plans, verdicts, prospects)
  claim foreseen.least <= revenue(plans, later, prospects) <= foreseen.most
  claim if foreseen.is_certain() { revenue(plans, later, prospects) == foreseen.likely }

  prove every prospect in prospects {
    paid(plans, outlook(plans, verdicts, prospect).worst)
      <= paid(plans, choose(plans, later, prospect))
      <= paid(plans, outlook(plans, verdicts, prospect).best)
  }
}
