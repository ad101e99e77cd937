// The study that's open, and what follows from it.
import ./rules/example { example }
import ./rules/forecast { forecast }
import ./rules/ladder { standings }
import ./rules/plans { FeatureId, Tier }
import ./rules/queue { queue }

pub var study = example()

pub live cards = queue(@study)
pub live ladder = standings(@study)
pub live revenue = forecast(@study.plans, @study.verdicts, @study.prospects)

pub fn place(id: FeatureId, tier: Tier) { @study.place(id, tier) }

pub fn postpone(id: FeatureId) { @study.postpone(id) }
