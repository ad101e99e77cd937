// How fragile today's prices are, and the prices that would earn most with the cushion.
import ../rules/caution { cautious_revenue, fragile_customers }
import ../rules/cushion { read_cushion }
import ../rules/plans { Tier }
import ../rules/words { dollars, listed_in_full }
import ../session
import ./offered_prices { OfferedPrices }
import ./revenue { Revenue }

pub view BestPrices() {
  <section class="panel best-prices" tabindex="-1">
    <header>
      <h2>"Best prices"</h2>
      <p class="muted">
        "People often pay less than they said. Find the prices that allow for it."
      </p>
    </header>
    <Settings/>
    <div class="findings">
      if session.cards.is_empty() {
        <Today/>
        <OfferedPrices/>
      } else {
        <p class="muted">"Finish the queue first. The best prices depend on every verdict."</p>
      }
    </div>
  </section>
}

// A refusal comes last, so that it moves no control from under the pointer.
view Settings() {
  var is_refused = false
  study = session.study

  task forget_refusal {
    restart on session.study.cushion

    @is_refused = false
  }

  fn set_cushion(typed: Str) {
    cushion = read_cushion(typed)
    @is_refused = cushion is none
    if cushion is some(percent) { session.set_cushion(percent) }
  }

  <div class="settings">
    <div class="setting">
      <label for="cushion">
        <b>"Cushion"</b><small id="cushion-hint">"How much less they might pay"</small>
      </label>
      <span class="input">
        <input
          id="cushion"
          inputmode="numeric"
          aria-label="Cushion"
          aria-describedby="cushion-hint"
          value="{study.cushion}"
          on.change={set_cushion(value)}
        />
        <span aria-hidden="true">"%"</span>
      </span>
    </div>
    for tier in Tier.all key tier { <KeptPrice tier={tier}/> }
    if @is_refused {
      <p class="danger" role="alert">
        "The cushion has to be a whole percentage from 0 to 50, so it hasn't changed."
      </p>
    }
  </div>
}

view KeptPrice(tier: Tier) {
  plan = session.study.plans.at(tier)

  <div class="setting tier-{tier.name}">
    <span>
      <b class="plan-name">{plan.name}</b>
      if session.cards.is_empty() { " {dollars(plan.price)}" }
    </span>
    <label>
      <input
        type="checkbox"
        aria-label="Keep this price for {plan.name}"
        checked={session.study.kept.has(tier)}
        on.change={session.set_kept(tier, checked)}
      />
      "Keep this price"
    </label>
  </div>
}

view Today() {
  live lost = fragile_customers(session.study).map(customer => customer.name)

  <div class="today">
    <p class="cautious">
      "Cautious revenue: " <b><Revenue revenue={cautious_revenue(session.study)}/></b>
    </p>
    <p>
      "That's what today's prices earn if everyone pays {session.study.cushion}% less than they said. "
      <span class="lost">
        if @lost.is_empty() { "You'd lose nobody." } else { "You'd lose {listed_in_full(@lost)}." }
      </span>
    </p>
  </div>
}
