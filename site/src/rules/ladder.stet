// Where every prospect stands, for the picture beside the queue.
import ./choice { Choice, Prospect }
import ./forecast { Outlook, highest_affordable, outlook }
import ./plans { Tier }
import ./study { Study }

// Walking away is the ground, and each plan is a rung above it.
pub fn rung(choice: Choice) -> Int {
  claim [none, some(Tier.low), some(Tier.middle), some(Tier.top)].get(result) == some(choice)

  if choice is some(tier) { Int(tier) + 1 } else { 0 }
}

pub data Standing { prospect: Prospect, outlook: Outlook, can_afford: Choice }

// The biggest spender comes first.
pub fn standings(study: Study) -> List<Standing> {
  claim is_permutation(result.map(standing => standing.prospect), study.prospects)
  claim every i in 1..result.size { result[i - 1].prospect.budget >= result[i].prospect.budget }
  claim every standing in result {
    standing.outlook == outlook(study.plans, study.verdicts, standing.prospect)
      and standing.can_afford == highest_affordable(study.plans, standing.prospect)
  }

  study.prospects.sorted_by(prospect => -prospect.budget.units).map(prospect => Standing {
    prospect,
    outlook: outlook(study.plans, study.verdicts, prospect),
    can_afford: highest_affordable(study.plans, prospect),
  })
}
