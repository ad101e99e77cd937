// Which plan a prospect takes.
import ./money { Money, Price }
import ./plans { FeatureId, Plans, Tier, Verdicts, includes }

pub data Prospect {
  key id: Int,
  name: Text,
  company: Text = "",
  quote: Text = "",
  budget: Price,
  needs: List<FeatureId>,
}

// The plan that someone takes, or none if they walk away.
pub type Choice = Tier?

pub fn Prospect.is_decided(self, verdicts: Verdicts) -> Bool {
  claim result == every need in @needs { verdicts.get(need) is not none }

  @needs.all(need => verdicts.has(need))
}

// The lowest plan that has all of the prospect's needs that are decided so far.
pub fn Prospect.lowest_fit(self, verdicts: Verdicts) -> Tier {
  if @needs.any(need => verdicts.get(need) == Tier.top) { return :top }
  if @needs.any(need => verdicts.get(need) == Tier.middle) { :middle } else { :low }
}

spec fn suits(plans: Plans, verdicts: Verdicts, prospect: Prospect, tier: Tier) -> Bool {
  plans.price(tier) <= prospect.budget
    and prospect.needs.all(need => includes(verdicts, tier, need))
}

// The brief's rule, as a walk up the price list in which an undecided need counts as met. It calls
// none of the code, so that no slip there can change it.
pub spec fn cheapest_that_will_do(plans: Plans, verdicts: Verdicts, prospect: Prospect) -> Choice {
  fits_low = every need in prospect.needs { verdicts.get(need) is none | some(:low) }
  fits_middle = every need in prospect.needs { verdicts.get(need) is not some(:top) }
  if fits_low and plans.low.price <= prospect.budget { return Tier.low }
  if fits_middle and plans.middle.price <= prospect.budget { return Tier.middle }
  if plans.top.price <= prospect.budget { Tier.top } else { none }
}

// What a choice costs. It calls none of the code either.
pub spec fn bill(plans: Plans, choice: Choice) -> Money {
  match choice {
    none => 0
    some(:low) => plans.low.price
    some(:middle) => plans.middle.price
    some(:top) => plans.top.price
  }
}

// An undecided need doesn't move anyone yet, so until they're all decided this is only likely.
pub fn choose(plans: Plans, verdicts: Verdicts, prospect: Prospect) -> Choice {
  // They take the cheapest plan that they can afford and that meets all their needs, or else none.
  claim if prospect.is_decided(verdicts) {
    match result {
      some(taken) => suits(plans, verdicts, prospect, taken) and every other: Tier {
        if suits(plans, verdicts, prospect, other) { plans.price(taken) <= plans.price(other) }
      }
      none => every tier: Tier { not suits(plans, verdicts, prospect, tier) }
    }
  }

  // Until then, the same rule is applied to the verdicts so far.
  claim result == cheapest_that_will_do(plans, verdicts, prospect)

  // Even while needs are undecided, nobody is counted at more than they'd pay, or on a plan that
  // has been denied something they need.
  claim paid(plans, result) <= prospect.budget
  claim if result is some(taken) {
    every need in prospect.needs { includes(verdicts, taken, need) or not verdicts.has(need) }
  }

  tier = prospect.lowest_fit(verdicts)
  if plans.price(tier) <= prospect.budget { tier } else { none }
}

pub fn paid(plans: Plans, choice: Choice) -> Price {
  claim result == bill(plans, choice)

  if choice is some(tier) { plans.price(tier) } else { 0 }
}
