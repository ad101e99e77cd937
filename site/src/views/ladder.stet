// Each prospect is a column, as tall as the dearest plan that they can afford, with a token that
// climbs to the plan they'd take.
import unicode
import widgets/floating
import widgets/menus
import ../preview
import ../rules/choice { Choice }
import ../rules/ladder { Standing, rung }
import ../rules/moves { Move }
import ../rules/plans { Tier }
import ../rules/reasons { reason, stance }
import ../rules/takings { is_everyone_settled, likely_customers }
import ../rules/words { dollars }
import ../session
import ./parts { FeatureTag, tier_name }

// Past this many prospects, the columns are narrowed so that more of them are in sight.
const most_with_room = 13

pub view Ladder() {
  <section
    class="ladder"
    class.crowded={session.ladder.size > most_with_room}
    aria-label="Who takes which plan"
  >
    <div class="scroller">
      <ul class="rungs">
        for tier in Tier.all.reversed() key tier { <Rung choice={tier}/> }
        <Rung choice={none}/>
      </ul>
      <ul class="climbers">
        for standing in session.ladder key standing.prospect.id { <Climber standing={standing}/> }
      </ul>
    </div>
    <p class="key">
      <span><i class="sample settled"></i>"Settled"</span>
      <span><i class="sample"></i>"Likely, so far"</span>
      <span><i class="sample reach"></i>"Within budget"</span>
      if not session.cards.is_empty() { <span><i class="dot"></i>"Needs this feature"</span> }
    </p>
  </section>
}

view Rung(choice: Choice) {
  count = likely_customers(session.study, choice)
  (likely, so_far) = if is_everyone_settled(session.study) {
    ("", "")
  } else {
    (" likely", " so far")
  }

  <li class="tier-{tier_name(choice)}">
    if choice is some(tier) {
      plan = session.study.plans.at(tier)
      <b>{plan.name}</b>
      <small>" {count}{likely} at {dollars(plan.price)}"</small>
    } else {
      <b>"Walks away"</b>
      <small>" {count} of {session.ladder.size}{so_far}"</small>
    }
  </li>
}

view Climber(standing: Standing) {
  prospect = standing.prospect
  needs_it = session.cards.first() is some(card) and prospect.needs.has(card.feature.id)

  <li class="climber" class.needs-it={needs_it}>
    <menus.Popover
      class="plain column"
      aria-label="{prospect.name}: {stance(session.study, standing)}"
      popup_label={prospect.name}
      placement={floating.Placement { side: :left }}
    >
      view label() {
        <span class="shaft">
          <span class="reach" style.--rung={rung(standing.can_afford)}></span>
          <Trails prospect_id={prospect.id}/>
          <span
            class="token tier-{tier_name(standing.outlook.likely)}"
            class.settled={standing.outlook.is_settled()}
            style.--rung={rung(standing.outlook.likely)}
          >
            {initial(prospect.name)}
          </span>
        </span>
        <span class="name">{prospect.name}</span>
        <small>{dollars(prospect.budget)}</small>
      }
      <Notes standing={standing}/>
    </menus.Popover>
  </li>
}

// A line shows the way that someone has just come, and a ghost where they'd go next.
view Trails(prospect_id: Int) {
  if preview.foreseen.first_where(move => move.prospect_id == prospect_id) is some(move) {
    <Trail move={move}/>
    <span class="ghost-token tier-{tier_name(move.to)}" style.--rung={rung(move.to)}></span>
  } else if session.news is some(news) {
    for move in news.moves if move.prospect_id == prospect_id { <Trail move={move}/> }
  }
}

view Trail(move: Move) {
  (from, to) = (rung(move.from), rung(move.to))

  <span
    class="trail {move.direction().name}"
    style.--rung={min(from, to)}
    style.--span={(to - from).abs()}
  ></span>
}

fn initial(name: Str) -> Text {
  for letter in name.chars { return unicode.upper("{letter}") }
  ""
}

view Notes(standing: Standing) {
  prospect = standing.prospect

  <div class="notes">
    <p><b>{prospect.name}</b>" " <span class="muted">{prospect.company}</span></p>
    if not prospect.quote.is_empty() { <q>{prospect.quote}</q> }
    <p class="tags">
      for need in session.study.needs_of(prospect) { <FeatureTag feature={need}/> }
    </p>
    <p class="why">
      "Would pay {dollars(prospect.budget)}. "
      <b>"{stance(session.study, standing)}."</b>
      " {reason(session.study, standing)}"
    </p>
  </div>
}
