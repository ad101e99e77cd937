// The verdicts to reconsider, each with a button that changes it.
import icons { Icon }
import ../rules/moves { moves, supposing }
import ../rules/plans { FeatureId, Tier }
import ../rules/reconsider { Doubt, doubts }
import ../rules/words { signed_dollars }
import ../session
import ./parts { Moves }

const most_shown = 4

pub view SecondThoughts() {
  live all = doubts(session.study)
  live better = @all.filter(doubt => doubt.is_improvement())
  live shown = if @better.is_empty() { @all } else { @better }

  <section class="panel thoughts" tabindex="-1">
    <h2>"Worth reconsidering"</h2>
    <p class="muted lead">
      if not session.cards.is_empty() {
        "Finish the queue first. Until then, nobody can say what another verdict would earn."
      } else if @all.is_empty() {
        "No single change would win anyone back, or move anyone up."
      } else if @better.is_empty() {
        "No single change would earn more. These are the closest calls."
      } else {
        "Each figure is for that change alone, so they don't add up."
      }
    </p>
    for doubt in @shown[..min(@shown.size, most_shown)] { <Suggestion doubt={doubt}/> }
  </section>
}

view Suggestion(doubt: Doubt) {
  study = session.study
  feature = study.feature(doubt.id) else return

  <article class="suggestion">
    <div>
      <Change id={doubt.id} to={doubt.to}/>
      <p class="movers"><Moves moves={moves(study, supposing(study, doubt.id, doubt.to))}/></p>
    </div>
    <b class="gain" class.success={doubt.gain > 0}>{signed_dollars(doubt.gain)}</b>
    <button
      class="small"
      aria-label="Move {feature.name} to {study.plans.at(doubt.to).name}"
      on.click={
        // The next suggestion slides under the pointer, so a double click would take two.
        if event.click_count < 2 { session.place(doubt.id, doubt.to) }
      }
    >
      "Move it"
    </button>
  </article>
}

view Change(id: FeatureId, to: Tier) {
  study = session.study
  feature = study.feature(id) else return
  from = study.verdicts.get(id) else return

  <p class="change">
    <b>"{feature.name} "</b>
    <span class="route">
      <span class="tier-{from.name}">{study.plans.at(from).name}</span>
      <span class="sr-only">" to "</span>
      <Icon name={icons.arrow_right}/>
      <span class="tier-{to.name}">{study.plans.at(to).name}</span>
    </span>
  </p>
}
