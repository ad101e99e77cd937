// The verdicts that are most worth another look.
import ./choice { choose }
import ./forecast { revenue }
import ./money { Money }
import ./moves { moves, supposing }
import ./plans { FeatureId, Tier }
import ./study { Study }

// What would come of moving one feature to another plan, and leaving the rest alone.
pub data Doubt { key id: FeatureId, to: Tier, gain: Money, new_customers: Int }

// It earns more, or else wins customers at no cost.
pub fn Doubt.is_improvement(self) -> Bool { @gain > 0 or (@gain == 0 and @new_customers > 0) }

pub fn earnings(study: Study) -> Money { revenue(study.plans, study.verdicts, study.prospects) }

fn customers(study: Study) -> Int {
  study.prospects.count(prospect => choose(study.plans, study.verdicts, prospect) is not none)
}

fn doubt(study: Study, id: FeatureId, to: Tier) -> Doubt {
  imagined = supposing(study, id, to)
  Doubt {
    id,
    to,
    gain: earnings(imagined) - earnings(study),
    new_customers: customers(imagined) - customers(study),
  }
}

fn Doubt.rank(self) -> (Money, Int) { (-@gain, -@new_customers) }

// A change that only loses people isn't worth a thought, however little it costs.
fn Doubt.has_upside(self, study: Study) -> Bool {
  @is_improvement()
    or moves(study, supposing(study, @id, @to)).any(move => move.direction() is :up | :back)
}

// The middle plan is tried first, so that of two equal changes the smaller is suggested.
fn alternative(study: Study, id: FeatureId) -> Doubt? {
  options = [Tier.middle, Tier.low, Tier.top].map(tier => doubt(study, id, tier))
  options.filter(option => option.has_upside(study)).min_by(option => option.rank())
}

spec fn gain_from(study: Study, id: FeatureId, to: Tier) -> Money {
  earnings(supposing(study, id, to)) - earnings(study)
}

// The best alternative to each verdict, most rewarding first. There are none while any feature is
// undecided, since what a change would earn isn't certain until then.
pub fn doubts(study: Study) -> List<Doubt> {
  spec is_finished = study.features.all(feature => study.verdicts.has(feature.id))
  claim is_finished or result.is_empty()
  claim every found in result { found.gain == gain_from(study, found.id, found.to) }

  claim every i in 1..result.size { result[i - 1].gain >= result[i].gain }

  // No move that would earn more is missed, or understated.
  claim every feature in study.features {
    every tier: Tier {
      if is_finished and gain_from(study, feature.id, tier) > 0 {
        result.any(
          found => found.id == feature.id and found.gain >= gain_from(study, feature.id, tier)
        )
      }
    }
  }

  if study.features.any(feature => not study.verdicts.has(feature.id)) { return [] }
  study.features
    .filter_map(feature => alternative(study, feature.id))
    .sorted_by(found => found.rank())
}
