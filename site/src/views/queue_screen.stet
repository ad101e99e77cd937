import icons { Icon }
import ../screens
import ../session
import ./card { FeatureCard }
import ./ladder { Ladder }
import ./parts { Moves, is_first }
import ./plan_board { PlanBoard }
import ./revenue { RevenueMeter }

pub view QueueScreen() {
  <div class="queue">
    if session.cards.first() is some(card) { <FeatureCard card={card}/> } else { <QueueDone/> }
    <div class="panel effects"><RevenueMeter/><Ladder/><LatestNews/></div>
    <div class="below"><PlanBoard/></div>
  </div>
}

view QueueDone() {
  buyers = session.ladder.count(standing => standing.outlook.likely is not none)

  <section class="done">
    <Icon name={icons.check_check}/>
    <h2>"Every feature has a plan"</h2>
    <p class="muted">
      "{buyers} of {session.ladder.size} would buy. See the table, and which verdicts are worth another look."
    </p>
    <button class="primary" on.click={if is_first(event) { screens.show(:result) }}>
      "See the result"
    </button>
    <button class="ghost" on.click={if is_first(event) { session.reopen_all() }}>
      "Deal them again"
    </button>
  </section>
}

view LatestNews() {
  <p class="news" role="status">
    if session.news is some(news) {
      <b>{news.headline}</b>
      <Moves moves={news.moves}/>
    } else {
      <span class="muted">
        "Each prospect takes the cheapest plan that has all they need, if they can afford it. "
        "Pick anyone to read their interview."
      </span>
    }
  </p>
}
