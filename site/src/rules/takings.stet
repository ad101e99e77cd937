// What each plan brings in.
import ./choice { choose }
import ./forecast { outlook }
import ./money { Money }
import ./plans { Tier }
import ./study { Study }

pub fn likely_customers(study: Study, tier: Tier) -> Int {
  study.prospects.count(prospect => choose(study.plans, study.verdicts, prospect) == tier)
}

// A plan has no figure of its own while anyone could still move into it or out of it.
pub fn takings(study: Study, tier: Tier) -> Money? {
  is_settled =
    study.prospects.all(prospect => outlook(study.plans, study.verdicts, prospect).is_settled())
  if is_settled {
    Money(study.plans.price(tier)) * likely_customers(study, tier)
  } else {
    none
  }
}
