import ../session
import ./card { FeatureCard }
import ./ladder { Ladder }
import ./revenue { RevenueMeter }

pub view QueueScreen() {
  <div class="queue">
    if session.cards.first() is some(card) { <FeatureCard card={card}/> }
    <div class="panel effects"><RevenueMeter/><Ladder/></div>
  </div>
}
