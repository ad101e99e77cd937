// Why a prospect chooses as they do, in a sentence.
import ./ladder { Standing }
import ./plans { Tier }
import ./study { Study }
import ./words { dollars, listed }

// Such as "Likely takes Team", or "Walks away".
pub fn stance(study: Study, standing: Standing) -> Text {
  tier = standing.outlook.likely else return "Walks away"
  verb = if standing.outlook.is_settled() { "Takes" } else { "Likely takes" }
  "{verb} {study.plans.at(tier).name}"
}

pub fn reason(study: Study, standing: Standing) -> Text {
  prospect = standing.prospect

  // No verdict could win someone who can't afford any plan, so their needs aren't to blame.
  fit = if standing.can_afford is none { Tier.low } else { prospect.lowest_fit(study.verdicts) }
  plan = study.plans.at(fit)
  causes = study.needs_of(prospect).filter(need => study.verdicts.get(need.id) == fit)
  names = listed(causes.map(need => need.name))
  if standing.outlook.likely is none {
    over = "{dollars(plan.price - prospect.budget)} over their budget"
    if fit == :low { return "Even {plan.name} is {over}." }
    return "They'd need {plan.name} for {names}, and it's {over}."
  }

  if fit != :low { return "They need {plan.name} for {names}." }
  if prospect.is_decided(study.verdicts) { return "{plan.name} has all that they need." }
  "Nothing that's decided so far takes them past {plan.name}."
}
