// The verdicts to reconsider, each with a button that changes it.
import icons { Icon }
import ../rules/moves { moves, supposing }
import ../rules/plans { FeatureId, Tier }
import ../rules/reconsider { Doubt, Finding, advice }
import ../rules/study { Study }
import ../rules/table_search { table_offer, with_changes }
import ../rules/words { dollars, signed_dollars }
import ../session
import ./parts { Moves, is_first }

table lead(finding: Finding) -> Str {
  :unfinished    => "Finish the queue first. Until then, nobody can say what another verdict would earn."
  :improvements  => "Each figure is for that change alone, so they don't add up."
  :closest_calls => "No single change would earn more. These are the closest calls."
  :nothing       => "No single change would win anyone back, or move anyone up."
}

pub view SecondThoughts() {
  live given = advice(session.study)

  <section class="panel thoughts" tabindex="-1">
    <h2>"Worth reconsidering"</h2>
    <p class="muted lead">{lead(@given.finding)}</p>
    for doubt in @given.shown { <Suggestion doubt={doubt}/> }
    if @given.finding != :unfinished { <BestTable/> }
  </section>
}

view BestTable() {
  live best = table_offer(session.study)

  <div class="best" class.reached={@best.gain == 0 and @best.is_complete}>
    if @best.gain > 0 {
      <p class="ceiling">
        if @best.is_complete {
          "The best table at these prices"
        } else {
          "The best table that was found"
        }
        " earns {dollars(@best.earnings)}, which is " <b>"{dollars(@best.gain)} more"</b> "."
      </p>
      <details>
        <summary>"Show the {@best.changes.size.with_noun("change", "changes")}"</summary>
        <div class="recipe">
          for change in @best.changes { <Rerouting id={change.id} to={change.to}/> }
          <button
            class="primary small"
            on.click={if is_first(event) { session.make_changes(@best.changes) }}
          >
            "Use this table"
          </button>
          <Movers after={with_changes(session.study, @best.changes)}/>
        </div>
      </details>
    } else if @best.is_complete {
      <p class="ceiling"><Icon name={icons.trophy}/>" No table earns more at these prices."</p>
    } else {
      <p class="ceiling">"No better table was found, though there are too many to try them all."</p>
    }
  </div>
}

view Suggestion(doubt: Doubt) {
  study = session.study
  feature = study.feature(doubt.id) else return

  <article class="suggestion">
    <Rerouting id={doubt.id} to={doubt.to}/>
    <b class="gain" class.success={doubt.gain > 0}>{signed_dollars(doubt.gain)}</b>
    <button
      class="small"
      aria-label="Move {feature.name} to {study.plans.at(doubt.to).name}"
      on.click={if is_first(event) { session.place(doubt.id, doubt.to) }}
    >
      "Move it"
    </button>
    <Movers after={supposing(study, doubt.id, doubt.to)}/>
  </article>
}

// This can be long, so it goes after the button that it's about.
view Movers(after: Study) {
  <p class="movers"><Moves moves={moves(session.study, after)} names_everyone={true}/></p>
}

view Rerouting(id: FeatureId, to: Tier) {
  study = session.study
  feature = study.feature(id) else return
  from = study.verdicts.get(id) else return

  <p class="change">
    <b>"{feature.name} "</b>
    <span class="route">
      <span class="tier-{from.name}">{study.plans.at(from).name}</span>
      <span class="sr-only">" to "</span>
      <Icon name={icons.arrow_right}/>
      <span class="tier-{to.name}">{study.plans.at(to).name}</span>
    </span>
  </p>
}
