import ../rules/reasons { reason }
import ../rules/words { dollars }
import ../screens
import ../session
import ./best_prices { BestPrices }
import ./comparison_table { ComparisonTable }
import ./revenue { RevenueMeter }
import ./second_thoughts { SecondThoughts }

pub view ResultScreen() {
  <div class="result">
    <div class="panel total">
      <RevenueMeter/>
      if not session.cards.is_empty() {
        <p class="unfinished">
          "{session.cards.size.with_noun("feature is", "features are")} still undecided. "
          <button class="link" on.click={screens.show(:queue)}>"Go on with the queue"</button>
        </p>
      }
    </div>
    <ComparisonTable/>
    <div class="advice"><SecondThoughts/><BestPrices/><Leavers/></div>
  </div>
}

view Leavers() {
  live leavers = session.ladder.filter(standing => standing.outlook.likely is none)

  <section class="panel leavers">
    <h2>"Who walks away"</h2>
    for standing in @leavers key standing.prospect.id {
      <p>
        <b>{standing.prospect.name}</b>
        " would pay {dollars(standing.prospect.budget)}. {reason(session.study, standing)}"
      </p>
    }
    if @leavers.is_empty() {
      <p class="muted">
        if session.cards.is_empty() { "Nobody does." } else { "Nobody does, so far." }
      </p>
    }
  </section>
}
