// Small things that several screens show.
import icons { Icon }
import ../rules/choice { Choice }
import ../rules/moves { Move, reports }
import ../rules/study { Feature }
import ../session

// What follows "tier-" in the class that gives something its plan's color.
pub table tier_name(choice: Choice) -> Literal {
  none          => "none"
  some(:low)    => "low"
  some(:middle) => "middle"
  some(:top)    => "top"
}

// The second half of a double click lands on whatever the first one brought up, such as a feature
// that nobody has read yet.
pub fn is_first(click: PointerEvent) -> Bool { click.click_count < 2 }

// A feature's name, in the color of the plan that it starts in.
pub view FeatureTag(feature: Feature) {
  verdict = session.study.verdicts.get(feature.id)
  place = if verdict is some(tier) { session.study.plans.at(tier).name } else { "undecided" }

  <span class="tag tier-{tier_name(verdict)}" class.undecided={verdict is none}>
    "{feature.name} " <small class.sr-only={verdict is none}>{place}</small>
  </span>
}

pub view Moves(moves: [Move], names_everyone: Bool = false) {
  if moves.is_empty() { <span class="move">"Nobody moves"</span> }
  for report in reports(moves, names_everyone: names_everyone) {
    <span class="move {report.direction.name}">
      match report.direction {
        :up => <Icon name={icons.arrow_up}/>
        :back => <Icon name={icons.log_in}/>
        :down => <Icon name={icons.arrow_down}/>
        :away => <Icon name={icons.log_out}/>
      }
      {report.text}
    </span>
  }
}
