import ./choice { Prospect }
import ./money { Price }
import ./plans { FeatureId, Plan, Plans }

pub const three_plans = Plans {
  low: Plan { name: "Starter", price: 10 },
  middle: Plan { name: "Team", price: 30 },
  top: Plan { name: "Business", price: 100 },
}

pub fn prospect(budget: Price, needs: List<FeatureId>) -> Prospect {
  Prospect { id: 0, name: "Ada", budget, needs }
}
