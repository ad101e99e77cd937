// The three plans as they fill up. A verdict is changed by dragging it, or from its menu.
import icons { Icon }
import extra/sortable
import widgets/menus
import ../rules/moves { moves, supposing }
import ../rules/plans { Tier }
import ../rules/study { Feature }
import ../rules/words { dollars }
import ../session
import ./parts { Moves }
import ./plans_form { PlansForm }

pub view PlanBoard() {
  var editing: Tier? = none
  live lists = Tier.all.map(tier => session.study.added_by(tier))
  live board = sortable.board(
    @lists,
    feature => feature.id,
    feature => feature.name,
    on.move: session.place(value.id, Tier.all[value.to.list], before: value.before),
  )

  <section class="plans" aria-label="The plans">
    for index, tier in Tier.all key tier {
      plan = session.study.plans.at(tier)
      <div class="panel plan tier-{tier.name}">
        <header>
          <h2>{plan.name}</h2>
          <p><b>{dollars(plan.price)}</b>" a month"</p>
          <button
            class="ghost icon small"
            aria-label="Edit {plan.name}"
            data-tip="Edit name and price"
            on.click={@editing = tier}
          >
            <Icon name={icons.pencil}/>
          </button>
        </header>
        <p class="inherits">
          if index == 0 {
            "Every plan has"
          } else {
            "Everything in {session.study.plans.at(Tier.all[index - 1]).name}, plus"
          }
        </p>
        <sortable.Column class="features" board={@board} index={index} label={plan.name}>
          view row(feature) { <Verdict feature={feature} tier={tier}/> }
        </sortable.Column>
      </div>
    }
  </section>
  if @editing is some(tier) { <PlansForm focused={tier} on.close={@editing = none}/> }
}

view Verdict(feature: Feature, tier: Tier) {
  <span class="feature">{feature.name}</span>
  <menus.Menu class="ghost icon small" aria-label="Change {feature.name}">
    view label() { <Icon name={icons.ellipsis}/> }
    for other in Tier.all.reversed() if other != tier key other {
      name = session.study.plans.at(other).name
      <menus.MenuItem aria-label="Move to {name}" on.click={session.place(feature.id, other)}>
        <span class="destination">
          "Move to {name}"
          <small>
            <Moves moves={moves(session.study, supposing(session.study, feature.id, other))}/>
          </small>
        </span>
      </menus.MenuItem>
    }
    <menus.MenuItem on.click={session.reopen(feature.id)}>"Back to the queue"</menus.MenuItem>
  </menus.Menu>
}
