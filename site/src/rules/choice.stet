// Which plan a prospect takes.
import ./money { Price }
import ./plans { FeatureId, Plans, Tier, Verdicts, includes }

pub data Prospect {
  key id: Int,
  name: Text,
  company: Text = "",
  quote: Text = "",
  budget: Price,
  needs: List<FeatureId>,
}

// The plan that someone takes, or none if they walk away.
pub type Choice = Tier?

pub fn Prospect.is_decided(self, verdicts: Verdicts) -> Bool {
  @needs.all(need => verdicts.has(need))
}

// The lowest plan that has all of the prospect's needs that are decided so far.
pub fn Prospect.lowest_fit(self, verdicts: Verdicts) -> Tier {
  if @needs.any(need => verdicts.get(need) == Tier.top) { return :top }
  if @needs.any(need => verdicts.get(need) == Tier.middle) { :middle } else { :low }
}

spec fn suits(plans: Plans, verdicts: Verdicts, prospect: Prospect, tier: Tier) -> Bool {
  plans.price(tier) <= prospect.budget
    and prospect.needs.all(need => includes(verdicts, tier, need))
}

// An undecided need doesn't move anyone yet, so until they're all decided this is only likely.
pub fn choose(plans: Plans, verdicts: Verdicts, prospect: Prospect) -> Choice {
  // They take the cheapest plan that they can afford and that meets all their needs, or else none.
  claim if prospect.is_decided(verdicts) {
    match result {
      some(taken) => suits(plans, verdicts, prospect, taken) and every other: Tier {
        if suits(plans, verdicts, prospect, other) { plans.price(taken) <= plans.price(other) }
      }
      none => every tier: Tier { not suits(plans, verdicts, prospect, tier) }
    }
  }

  // Even while needs are undecided, nobody is counted at more than they'd pay, or on a plan that
  // has been denied something they need.
  claim paid(plans, result) <= prospect.budget
  claim if result is some(taken) {
    every need in prospect.needs { includes(verdicts, taken, need) or not verdicts.has(need) }
  }

  tier = prospect.lowest_fit(verdicts)
  if plans.price(tier) <= prospect.budget { tier } else { none }
}

pub fn paid(plans: Plans, choice: Choice) -> Price {
  if choice is some(tier) { plans.price(tier) } else { 0 }
}
