// The plan that someone is pointing at, and who would move if they chose it.
import ./rules/moves { Move, moves, supposing }
import ./rules/plans { FeatureId, Tier }
import ./session

// It names the feature too, so that it lapses when the next one is dealt.
var weighing: (FeatureId, Tier)? = none

pub live foreseen: List<Move> = match @weighing {
  some((id, tier)) if session.cards.first()?.feature.id == id =>
    moves(session.study, supposing(session.study, id, tier))
  else => []
}

pub fn show(id: FeatureId, tier: Tier) { @weighing = (id, tier) }

pub fn hide() { @weighing = none }
