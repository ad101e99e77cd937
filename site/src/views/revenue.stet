import ../rules/forecast { Forecast, forecast }
import ../rules/money { Money }
import ../rules/plans { Tier }
import ../rules/takings { takings }
import ../rules/words { dollars, revenue_text }
import ../session

// Revenue is drawn by this view wherever it appears, so what's uncertain always looks it.
pub view Revenue(revenue: Forecast) {
  <span class="revenue" class.uncertain={not revenue.is_certain()}>{revenue_text(revenue)}</span>
}

// The headline figure, over a bar that's solid for what's certain and striped for what isn't.
pub view RevenueMeter() {
  // The bar's scale is the range before any verdict, so that it holds still while the range
  // narrows.
  live full = forecast(session.study.plans, Map(), session.study.prospects).most
  live by_plan = Tier.all.reversed().filter_map(tier => (tier, try takings(session.study, tier)))
  revenue = session.revenue

  <section class="meter" aria-label="Expected revenue">
    <header>
      <p class="headline"><Revenue revenue={revenue}/>" " <small>"a month"</small></p>
      if revenue.is_certain() {
        <span class="badge success">"Settled"</span>
      } else {
        <span class="badge warning">"Uncertain"</span>
      }
    </header>
    <div class="bar" aria-hidden="true">
      <div class="at-stake stripes" style.width="{percent(revenue.most, @full)}%"></div>
      <div class="secured" style.width="{percent(revenue.least, @full)}%">
        for (tier, amount) in @by_plan key tier {
          <span
            class="slice tier-{tier.name}"
            style.width="{percent(amount, revenue.least)}%"
          ></span>
        }
      </div>
    </div>
    <p class="legend">
      for (tier, amount) in @by_plan key tier {
        <span>
          <i class="slice tier-{tier.name}"></i>
          "{dollars(amount)} from {session.study.plans.at(tier).name}"
        </span>
      }
      if @by_plan.is_empty() {
        <span><i class="secured"></i>"{dollars(revenue.least)} secured"</span>
      }
      if not revenue.is_certain() {
        <span>
          <i class="stripes"></i>
          "up to {dollars(revenue.most - revenue.least)} more depends on undecided features"
        </span>
      }
      if @full == 0 {
        <span><i class="unreached"></i>"nothing to earn at these prices"</span>
      } else if revenue.most < @full {
        <span><i class="unreached"></i>"out of reach with these verdicts"</span>
      }
    </p>
  </section>
}

fn percent(part: Money, whole: Money) -> F64 {
  if whole == 0 { 0.0 } else { F64(part.units * 1000 / whole.units) / 10.0 }
}
