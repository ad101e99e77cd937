// The feature that's being decided, and the plans that it could go in.
import ../preview
import ../rules/forecast { forecast }
import ../rules/moves { moves, supposing }
import ../rules/plans { Tier }
import ../rules/queue { Card, Demand, Share, big_spender_line }
import ../rules/words { dollars }
import ../session
import ./parts { Moves, is_first }
import ./revenue { Revenue }

pub view FeatureCard(card: Card) {
  total = session.study.features.size

  <section class="deal" aria-label="The feature to place">
    <div class="deck" class.stacked={session.cards.size > 1}>
      <article class="face" key={card.feature.id}>
        <p class="eyebrow">"Feature {total - session.cards.size + 1} of {total}"</p>
        <h2>{card.feature.name}</h2>
        if not card.feature.summary.is_empty() { <p class="muted">{card.feature.summary}</p> }
        <WhoNeedsIt demand={card.demand}/>
      </article>
    </div>
    <div class="options" role="group" aria-label="Which plan gets it?">
      <p class="eyebrow ask"><span>"Which plan gets it?"</span><span>"Revenue then"</span></p>
      for tier in Tier.all.reversed() key tier { <PlanOption card={card} tier={tier}/> }
    </div>
    <button
      class="ghost"
      disabled={session.cards.size < 2}
      on.click={if is_first(event) { session.postpone(card.feature.id) }}
    >
      "Decide later"
    </button>
  </section>
}

view WhoNeedsIt(demand: Demand) {
  line = dollars(big_spender_line(session.study.prospects))

  <div class="demand">
    if demand.small.of > 0 {
      <Tally label="Big spenders" detail="{line} and up" share={demand.big}/>
      <Tally label="Small spenders" detail="under {line}" share={demand.small}/>
    } else {
      <Tally label="Prospects" detail="all at {line}" share={demand.big}/>
    }
    <p class="reading">{reading(demand)}</p>
  </div>
}

view Tally(label: Str, detail: Str, share: Share) {
  <p class="tally">
    <span>"{label} " <small>{detail}</small></span>
    <span class="gauge" aria-hidden="true" style.--parts={share.of}>
      <span style.width="{100 * share.needing / share.of}%"></span>
    </span>
    <b>"{share.needing} of {share.of}"</b>
  </p>
}

fn reading(demand: Demand) -> Str {
  if demand.big.needing + demand.small.needing == 0 { return "Nobody has asked for it." }
  if demand.lean() == 0 { return "It doesn't tell big spenders from small ones." }
  if demand.small.needing == 0 { return "Only big spenders need it." }
  if demand.big.needing == 0 { return "Only small spenders need it." }
  if demand.lean() > 0 { return "Big spenders need it more, but not only them." }
  "Small spenders need it more, but not only them."
}

view PlanOption(card: Card, tier: Tier) {
  live imagined = supposing(session.study, card.feature.id, tier)
  plan = session.study.plans.at(tier)

  <button
    class="plain option tier-{tier.name}"
    aria-label="Put it in {plan.name}"
    aria-describedby="range-{tier.name} moves-{tier.name}"
    on.pointerenter={preview.show(card.feature.id, tier)}
    on.focus={preview.show(card.feature.id, tier)}
    on.pointerleave={preview.hide()}
    on.keydown.enter={if event.repeat { event.prevent_default() }}
    on.blur={preview.hide()}
    on.click={
      if is_first(event) { session.place(card.feature.id, tier) }
      preview.hide()
    }
  >
    <span class="plan">
      <kbd class="wide-only">{Int(tier) + 1}</kbd><b>{plan.name}</b>" {dollars(plan.price)}"
    </span>
    <span class="outcome" id="range-{tier.name}">
      <Revenue revenue={forecast(@imagined.plans, @imagined.verdicts, @imagined.prospects)}/>
    </span>
    <span class="movers" id="moves-{tier.name}">
      <Moves moves={moves(session.study, @imagined)}/>
    </span>
  </button>
}
