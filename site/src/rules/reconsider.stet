// The verdicts that are most worth another look.
import ./choice { bill, choose }
import ./forecast { revenue }
import ./ladder { rung }
import ./money { Money }
import ./moves { choice_in, moves, supposing }
import ./plans { FeatureId, Tier }
import ./study { Study }

// What would come of moving one feature to another plan, and leaving the rest alone.
pub data Doubt { key id: FeatureId, to: Tier, gain: Money, new_customers: Int }

// It earns more, or else wins customers at no cost.
pub fn Doubt.is_improvement(self) -> Bool { @gain > 0 or (@gain == 0 and @new_customers > 0) }

pub fn earnings(study: Study) -> Money {
  claim result == study.prospects.sum(prospect => bill(study.plans, choice_in(study, prospect)))

  revenue(study.plans, study.verdicts, study.prospects)
}

fn customers(study: Study) -> Int {
  claim result == study.prospects.count(prospect => choice_in(study, prospect) is not none)

  study.prospects.count(prospect => choose(study.plans, study.verdicts, prospect) is not none)
}

fn doubt(study: Study, id: FeatureId, to: Tier) -> Doubt {
  imagined = supposing(study, id, to)
  Doubt {
    id,
    to,
    gain: earnings(imagined) - earnings(study),
    new_customers: customers(imagined) - customers(study),
  }
}

fn Doubt.rank(self) -> (Money, Int) { (-@gain, -@new_customers) }

// A change that only loses people isn't worth a thought, however little it costs.
fn Doubt.has_upside(self, study: Study) -> Bool {
  claim result == (@is_improvement() or lifts(study, @id, @to))

  @is_improvement()
    or moves(study, supposing(study, @id, @to)).any(move => move.direction() is :up | :back)
}

spec fn gain_from(study: Study, id: FeatureId, to: Tier) -> Money {
  opaque

  earnings(supposing(study, id, to)) - earnings(study)
}

// The move earns more, or wins customers at no cost.
spec fn improves(study: Study, id: FeatureId, to: Tier) -> Bool {
  opaque

  gain_from(study, id, to) > 0
    or (gain_from(study, id, to) == 0 and customers(supposing(study, id, to)) > customers(study))
}

// The move takes someone up a plan, or brings them back.
spec fn lifts(study: Study, id: FeatureId, to: Tier) -> Bool {
  opaque

  any prospect in study.prospects {
    rung(choice_in(supposing(study, id, to), prospect)) > rung(choice_in(study, prospect))
  }
}

// The doubt has something to be said for it, and what it says of itself is true.
spec fn is_sound(found: Doubt, study: Study) -> Bool {
  found.gain == gain_from(study, found.id, found.to)
    and found.is_improvement() == improves(study, found.id, found.to)
    and (improves(study, found.id, found.to) or lifts(study, found.id, found.to))
}

// No move of the same feature that has something to be said for it does better.
spec fn is_best(found: Doubt, study: Study) -> Bool {
  every tier: Tier {
    (if lifts(study, found.id, tier) { found.gain >= gain_from(study, found.id, tier) })
      and (if improves(study, found.id, tier) {
        found.is_improvement() and found.gain >= gain_from(study, found.id, tier)
      })
  }
}

spec fn could_do_better(study: Study, id: FeatureId) -> Bool {
  any tier: Tier { improves(study, id, tier) or lifts(study, id, tier) }
}

// The middle plan is tried first, so that of two equal changes the smaller is suggested.
fn alternative(study: Study, id: FeatureId) -> Doubt? {
  claim match result {
    some(found) => found.id == id and is_sound(found, study) and is_best(found, study)
    none => not could_do_better(study, id)
  }

  options = [Tier.middle, Tier.low, Tier.top].map(tier => doubt(study, id, tier))
  options.filter(option => option.has_upside(study)).min_by(option => option.rank())
}

// The best alternative to each verdict, most rewarding first. There are none while any feature is
// undecided, since what a change would earn isn't certain until then.
pub fn doubts(study: Study) -> List<Doubt> {
  spec is_finished = study.features.all(feature => study.verdicts.has(feature.id))
  claim is_finished or result.is_empty()
  claim every found in result {
    study.features.any(feature => feature.id == found.id)
      and is_sound(found, study)
      and is_best(found, study)
  }

  claim every i in 0..result.size {
    every j in 0..i {
      result[j].id != result[i].id and result[j].gain >= result[i].gain
    }
  }

  // No move that would earn more is missed, or understated.
  claim every feature in study.features {
    every tier: Tier {
      if is_finished and gain_from(study, feature.id, tier) > 0 {
        result.any(
          found => found.id == feature.id and found.gain >= gain_from(study, feature.id, tier)
        )
      }
    }
  }

  claim every feature in study.features {
    if is_finished and could_do_better(study, feature.id) {
      result.any(found => found.id == feature.id)
    }
  }

  if study.features.any(feature => not study.verdicts.has(feature.id)) { return [] }
  var ranked = List<Doubt>()
  for at, feature in study.features {
    invariant every found in ranked {
      study.features[..at].any(done => done.id == found.id)
        and is_sound(found, study)
        and is_best(found, study)
    }

    invariant every i in 0..ranked.size {
      every j in 0..i { ranked[j].id != ranked[i].id }
    }

    invariant every done in study.features[..at] {
      if could_do_better(study, done.id) { ranked.any(found => found.id == done.id) }
    }

    if alternative(study, feature.id) is some(found) { ranked.push(found) }
  }

  ranked.sort_by(found => found.rank())
  ranked
}

const most_shown = 4

pub type Finding = unfinished | improvements | closest_calls | nothing

// What the page suggests, and which kind of suggestion those are.
pub data Advice { finding: Finding, shown: List<Doubt> }

// Whether a move is of the kind that a finding offers.
spec fn qualifies(finding: Finding, study: Study, id: FeatureId, to: Tier) -> Bool {
  match finding {
    :improvements => improves(study, id, to)
    :closest_calls => lifts(study, id, to)
    else => false
  }
}

spec fn has_any(finding: Finding, study: Study) -> Bool {
  any feature in study.features {
    any tier: Tier { qualifies(finding, study, feature.id, tier) }
  }
}

pub fn advice(study: Study) -> Advice {
  claim result.finding
    == if study.features.any(feature => not study.verdicts.has(feature.id)) {
      Finding.unfinished
    } else if has_any(:improvements, study) {
      Finding.improvements
    } else if has_any(:closest_calls, study) {
      Finding.closest_calls
    } else {
      Finding.nothing
    }

  // Each one is of that kind, and earns what it says.
  claim every found in result.shown {
    study.features.any(feature => feature.id == found.id)
      and qualifies(result.finding, study, found.id, found.to)
      and found.gain == gain_from(study, found.id, found.to)
  }

  // There are four at most, for different features, with the most rewarding first.
  claim result.shown.size <= 4
  claim every i in 0..result.shown.size {
    every j in 0..i {
      result.shown[j].id != result.shown[i].id and result.shown[j].gain >= result.shown[i].gain
    }
  }

  // A move is only left out for one as good of the same feature, or for four that are as good.
  claim every feature in study.features {
    every tier: Tier {
      if qualifies(result.finding, study, feature.id, tier) {
        gain = gain_from(study, feature.id, tier)
        result.shown.any(found => found.id == feature.id and found.gain >= gain)
          or (result.shown.size == 4 and result.shown.all(found => found.gain >= gain))
      }
    }
  }

  if study.features.any(feature => not study.verdicts.has(feature.id)) {
    return Advice { finding: :unfinished, shown: [] }
  }

  all = doubts(study)
  prove every found in all {
    found.is_improvement() == improves(study, found.id, found.to)
      and (found.is_improvement() or lifts(study, found.id, found.to))
  } by {
    prove is_sound(found, study)
  }

  better = all.filter(found => found.is_improvement())

  prove every i in 0..better.size {
    every j in 0..i {
      better[j].id != better[i].id and better[j].gain >= better[i].gain
    }
  }

  prove has_any(:improvements, study) == not better.is_empty()
  if not better.is_empty() {
    return Advice { finding: :improvements, shown: first_few(better) }
  }

  Advice { finding: if all.is_empty() { :nothing } else { :closest_calls }, shown: first_few(all) }
}

fn first_few(ranked: [Doubt]) -> List<Doubt> { ranked[..min(ranked.size, most_shown)] }
