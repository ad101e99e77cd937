import ./choice { Prospect }
import ./money { Price }
import ./names { Name }
import ./plans { FeatureId, Plan, Plans, Tier, Verdicts }
import ./study { Interview, Study }

pub const three_plans = Plans {
  low: Plan { name: "Starter", price: 10 },
  middle: Plan { name: "Team", price: 30 },
  top: Plan { name: "Business", price: 100 },
}

pub fn prospect(budget: Price, needs: List<FeatureId>) -> Prospect {
  Prospect { id: 0, name: "Ada", budget, needs }
}

// With only four features and a few budgets, generated prospects often want the same things.
pub type SmallId = Int where 0 <= it <= 3
pub type Purse = under_low | at_low | at_middle | under_top | at_top
pub data Sketch { purse: Purse, needs: List<SmallId> }

table budget_of(purse: Purse) -> Price {
  :under_low => 9.99
  :at_low    => 10
  :at_middle => 30
  :under_top => 99.99
  :at_top    => 100
}

pub fn prospects_from(sketches: [Sketch]) -> List<Prospect> {
  List.filled_by(sketches.size, id => Prospect {
    id,
    name: "Prospect {id}",
    budget: budget_of(sketches[id].purse),
    needs: sketches[id].needs.map(need => Int(need)),
  })
}

// Each way to decide those of the four features that `verdicts` leaves open.
pub fn every_ending(verdicts: Verdicts) -> List<Verdicts> {
  var endings: List<Verdicts> = [verdicts]
  for id in 0..=3 {
    if verdicts.has(id) { continue }
    endings = endings.flat_map(ending => Tier.all.map(tier => {
      var longer = copy ending
      longer[id] = tier
      longer
    }))
  }

  endings
}

// A study of prospects who are given as a name, a budget and a list of needs such as "SSO, API".
pub fn study_of(notes: [(Str, Price, Str)]) -> Study {
  var study = Study(three_plans)
  for (name, budget, needs) in notes {
    listed = needs.split_text(", ").list().filter(need => not need.is_empty())
    study.record(Interview { name, budget, needs: listed.map(need => Text(need)) })
  }

  study
}

pub fn id_of(study: Study, name: Str) -> FeatureId {
  study.feature_named(name)?.id else panic("the study has that feature")
}

// A study of these prospects, which lists all four features.
pub fn study_from(sketches: [Sketch]) -> Study {
  var study = Study(three_plans)
  for number in 0..=3 {
    study.add_feature("{number}", "") catch _ { panic("the names differ") }
  }

  for prospect in prospects_from(sketches) {
    needs = prospect.needs.map(need => Name("{need}"))
    study.record(Interview { name: prospect.name, budget: prospect.budget, needs })
  }

  study
}

// A need that begins or ends with digits, or has a number with commas in it.
pub table Numbered | text: Str {
  plain            | "SSO"
  ends_in_digit    | "Tier 1"
  two_digits       | "24/7 help"
  four_digits      | "2000 seats"
  thousands        | "Up to 1,000 users"
  millions         | "API calls to 12,500,000"
  leading          | "5,000 rows"
}
