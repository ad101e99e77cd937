// The three plans, and which features each one has.
import ./money { Price }
import ./names { is_name, is_same_name, looks_like }

pub type Tier = low | middle | top

pub fn Tier.is_at_most(self, other: Tier) -> Bool { Int(self) <= Int(other) }

pub data Plan { name: Text, price: Price }

pub data Plans { low: Plan, middle: Plan, top: Plan } where low.price < middle.price < top.price

// Each plan has a name, and no two have the same one.
pub fn are_named(low: Plan, middle: Plan, top: Plan) -> Bool {
  is_name(low.name)
    and is_name(middle.name)
    and is_name(top.name)
    and not is_same_name(low.name, middle.name)
    and not is_same_name(low.name, top.name)
    and not is_same_name(middle.name, top.name)
}

pub type NamedPlans = Plans where are_named(it.low, it.middle, it.top)

pub type Flaw = no_name | same_name | out_of_order

pub fn Plans.checked(low: Plan, middle: Plan, top: Plan) -> NamedPlans fails Flaw {
  claim succeeds == (are_named(low, middle, top) and low.price < middle.price < top.price)
  claim if succeeds {
    (result.low, result.middle, result.top) == (low, middle, top)
  }

  if not (is_name(low.name) and is_name(middle.name) and is_name(top.name)) { fail Flaw.no_name }
  if not are_named(low, middle, top) { fail Flaw.same_name }
  if not (low.price < middle.price < top.price) { fail Flaw.out_of_order }
  Plans { low, middle, top }
}

// Plans that were saved with look-alike names can keep them, but no others can be given any.
pub fn Plans.revised(self, low: Plan, middle: Plan, top: Plan) -> NamedPlans fails Flaw {
  spec stay_apart = (looks_like(@low.name, @middle.name) or not looks_like(low.name, middle.name))
    and (looks_like(@low.name, @top.name) or not looks_like(low.name, top.name))
    and (looks_like(@middle.name, @top.name) or not looks_like(middle.name, top.name))
  claim succeeds
    == (are_named(low, middle, top) and low.price < middle.price < top.price and stay_apart)
  claim if succeeds {
    (result.low, result.middle, result.top) == (low, middle, top)
  }

  plans = Plans.checked(low, middle, top)
  pairs: List<(Tier, Tier)> = [(:low, :middle), (:low, :top), (:middle, :top)]
  if pairs.any(((one, other)) => plans.look_alike(one, other) and not @look_alike(one, other)) {
    fail Flaw.same_name
  }

  plans
}

fn Plans.look_alike(self, one: Tier, other: Tier) -> Bool {
  looks_like(@at(one).name, @at(other).name)
}

pub fn Plans.at(self, tier: Tier) -> read Plan {
  claim result == [@low, @middle, @top][Int(tier)]

  match tier {
    :low => @low
    :middle => @middle
    :top => @top
  }
}

// Claims elsewhere call this, so its own claims name each price outright.
pub fn Plans.price(self, tier: Tier) -> Price {
  claim if tier == :low { result == @low.price }
  claim if tier == :middle { result == @middle.price }
  claim if tier == :top { result == @top.price }

  @at(tier).price
}

// The plans whose prices the search for better ones has to leave alone.
pub data Kept { low: Bool = false, middle: Bool = false, top: Bool = false }

pub fn Kept.has(self, tier: Tier) -> Bool {
  claim result == [@low, @middle, @top][Int(tier)]

  match tier {
    :low => @low
    :middle => @middle
    :top => @top
  }
}

pub type FeatureId = Int

// The lowest plan that has each feature. A feature that isn't here is undecided. No plan has a list
// of its own, so there's no way to give a feature to one plan and forget those above it.
pub type Verdicts = Map<FeatureId, Tier>

pub fn includes(verdicts: Verdicts, tier: Tier, feature: FeatureId) -> Bool {
  claim if not verdicts.has(feature) { not result }
  claim if verdicts.get(feature) == Tier.low { result }
  claim if verdicts.get(feature) == Tier.middle { result == (tier != :low) }
  claim if verdicts.get(feature) == Tier.top { result == (tier == :top) }

  verdicts.get(feature) is some(lowest) and lowest.is_at_most(tier)
}

pub proof fn dearer_plans_include_cheaper_ones(plans: Plans, verdicts: Verdicts, id: FeatureId) {
  claim every cheaper: Tier {
    every dearer: Tier {
      if plans.price(cheaper) <= plans.price(dearer) and includes(verdicts, cheaper, id) {
        includes(verdicts, dearer, id)
      }
    }
  }
}
