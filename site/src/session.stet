// The study that's open, and what follows from it.
import ./rules/example { example }
import ./rules/forecast { forecast }
import ./rules/ladder { standings }
import ./rules/moves { Move, moves }
import ./rules/plans { FeatureId, Tier }
import ./rules/queue { queue }
import ./rules/study { Study }

// What was done last, and who it moved.
pub data News { headline: Text, moves: List<Move> }

pub var study = example()
pub var news: News? = none

pub live cards = queue(@study)
pub live ladder = standings(@study)
pub live revenue = forecast(@study.plans, @study.verdicts, @study.prospects)

// Every change to the study goes through here.
fn change(headline: Str, make_change: fn(edit Study)) {
  var changed = copy @study
  make_change(edit changed)
  @news = News { headline, moves: moves(@study, changed) }
  @study = changed
}

fn name_of(id: FeatureId) -> Text { @study.feature(id)?.name else "" }

pub fn place(id: FeatureId, tier: Tier) {
  change("{name_of(id)} goes in {@study.plans.at(tier).name}.", it => it.place(id, tier))
}

pub fn postpone(id: FeatureId) {
  change("{name_of(id)} goes to the back of the queue.", it => it.postpone(id))
}
