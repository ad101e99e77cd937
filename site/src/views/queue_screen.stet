import ../session
import ./card { FeatureCard }
import ./ladder { Ladder }
import ./parts { Moves }
import ./plan_board { PlanBoard }
import ./revenue { RevenueMeter }

pub view QueueScreen() {
  <div class="queue">
    if session.cards.first() is some(card) { <FeatureCard card={card}/> }
    <div class="panel effects"><RevenueMeter/><Ladder/><LatestNews/></div>
    <div class="below"><PlanBoard/></div>
  </div>
}

view LatestNews() {
  <p class="news" role="status">
    if session.news is some(news) {
      <b>{news.headline}</b>
      <Moves moves={news.moves}/>
    } else {
      <span class="muted">
        "Each prospect takes the cheapest plan that has all they need, if they can afford it. "
        "Pick anyone to read their interview."
      </span>
    }
  </p>
}
