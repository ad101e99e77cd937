// What can be said about choices and revenue while some features are still undecided.
import ./choice { Choice, Prospect, bill, cheapest_that_will_do, choose, paid }
import ./money { Money }
import ./plans { Plans, Tier, Verdicts }

// Whether `later` could come from `verdicts` by deciding more features, and changing no verdict.
pub spec fn follows(later: Verdicts, verdicts: Verdicts) -> Bool {
  every id, tier in verdicts { later.get(id) == tier }
}

// Where a prospect stands now, and the lowest and highest that they could still end up.
pub data Outlook { worst: Choice, likely: Choice, best: Choice }

pub fn Outlook.is_settled(self) -> Bool { @worst == @best }

pub fn highest_affordable(plans: Plans, prospect: Prospect) -> Choice {
  if plans.top.price <= prospect.budget { return Tier.top }
  if plans.middle.price <= prospect.budget { return Tier.middle }
  if plans.low.price <= prospect.budget { Tier.low } else { none }
}

pub fn outlook(plans: Plans, verdicts: Verdicts, prospect: Prospect) -> Outlook {
  claim result.likely == choose(plans, verdicts, prospect)
  claim if prospect.is_decided(verdicts) { result.is_settled() }

  likely = choose(plans, verdicts, prospect)

  // Deciding more can only ask more of someone, so whoever has walked away stays away.
  if likely is none or prospect.is_decided(verdicts) {
    return Outlook { worst: likely, likely, best: likely }
  }

  best = highest_affordable(plans, prospect)
  Outlook { worst: if best == Tier.top { likely } else { none }, likely, best }
}

pub proof fn outlook_holds(plans: Plans, verdicts: Verdicts, prospect: Prospect, later: Verdicts) {
  require follows(later, verdicts)

  spec foreseen = outlook(plans, verdicts, prospect)
  spec taken = choose(plans, later, prospect)
  claim paid(plans, foreseen.worst) <= paid(plans, taken) <= paid(plans, foreseen.best)
  claim if foreseen.is_settled() { taken == foreseen.likely }
}

// What these prospects pay in all. While features are undecided, show a `forecast` instead.
pub fn revenue(plans: Plans, verdicts: Verdicts, prospects: [Prospect]) -> Money {
  claim result
    == prospects.sum(prospect => bill(plans, cheapest_that_will_do(plans, verdicts, prospect)))

  prospects.sum(prospect => Money(paid(plans, choose(plans, verdicts, prospect))))
}

// Revenue can't end up below `least` or above `most`. Each end takes every prospect at their own
// worst or best, so it may be that no one table reaches it.
pub data Forecast { least: Money, likely: Money, most: Money }

pub fn Forecast.is_certain(self) -> Bool { @least == @most }

pub fn forecast(plans: Plans, verdicts: Verdicts, prospects: [Prospect]) -> Forecast {
  claim result.least <= result.likely <= result.most
  claim result.most <= prospects.sum(prospect => Money(prospect.budget))
  claim if prospects.all(prospect => prospect.is_decided(verdicts)) { result.is_certain() }

  Forecast {
    least: prospects.sum(prospect => Money(paid(plans, outlook(plans, verdicts, prospect).worst))),
    likely: revenue(plans, verdicts, prospects),
    most: prospects.sum(prospect => Money(paid(plans, outlook(plans, verdicts, prospect).best))),
  }
}

// However the rest is decided, revenue stays in the range. So if it's called certain, it can't
// move.
pub proof fn forecast_holds(
  plans: Plans,
  verdicts: Verdicts,
  prospects: [Prospect],
  later: Verdicts,
) {
  require follows(later, verdicts)

  spec foreseen = forecast(plans, verdicts, prospects)
  claim foreseen.least <= revenue(plans, later, prospects) <= foreseen.most
  claim if foreseen.is_certain() { revenue(plans, later, prospects) == foreseen.likely }

  prove every prospect in prospects {
    paid(plans, outlook(plans, verdicts, prospect).worst)
      <= paid(plans, choose(plans, later, prospect))
      <= paid(plans, outlook(plans, verdicts, prospect).best)
  }
}
