// The keyboard's shortcuts.
import widgets/shortcuts { Command }
import ./rules/plans { Tier }
import ./screens
import ./session

pub type Action = place(Tier) | postpone | undo | redo

pub live commands: List<Command<Action>> = dealing_commands() + [
  Command { id: Action.undo, label: "Undo", keys: "mod+z" },
  Command { id: Action.redo, label: "Redo", keys: "mod+shift+z" },
]

var listener = shortcuts.Listener()

fn dealing_commands() -> List<Command<Action>> {
  if screens.current != :queue or not session.can_deal or session.cards.is_empty() { return [] }
  placing = Tier.all.map(tier => Command {
    id: Action.place(tier),
    label: "Put it in {session.study.plans.at(tier).name}",
    keys: "{Int(tier) + 1}",
  })

  placing + [Command { id: Action.postpone, label: "Decide later", keys: "l" }]
}

pub fn press(key: KeyEvent) {
  action = @listener.press(key, @commands) else return

  // A key that's held down would otherwise run through the whole queue.
  top = if key.repeat { none } else { session.cards.first()?.feature.id }
  match action {
    :place(tier) => if top is some(id) { session.place(id, tier) }
    :postpone => if top is some(id) and session.cards.size > 1 { session.postpone(id) }
    :undo => session.step_back()
    :redo => session.step_forward()
  }
}
