import icons { Icon }
import widgets/dialog
import widgets/tabs
import widgets/toasts
import widgets/tooltips
import ./keys
import ./screens { Screen }
import ./session
import ./studies
import ./views/best_prices { BestPrices }
import ./views/help { Help }
import ./views/interviews_screen { InterviewsScreen }
import ./views/queue_screen { QueueScreen }
import ./views/result_screen { ResultScreen }

view Page() {
  <div class="page" on.keydown={keys.press(event)}>
    <header class="top">
      <h1>"Which Plan Gets It"</h1>
      <tabs.Tabs
        id="screens"
        aria-label="Steps"
        items={Screen.all}
        selected={screens.current}
        on.select={screens.show(value)}
      >
        view label(screen) { {screen.label} }
      </tabs.Tabs>
      <Tools/>
    </header>
    if session.is_unreadable {
      <p class="alert warning" role="alert">
        "The study that was saved in this browser couldn't be read, so this is the example."
      </p>
    }
    if studies.is_example and screens.current == :queue { <ExampleNote/> }
    <main>
      <tabs.Panel id="screens">
        match screens.current {
          :interviews => <InterviewsScreen/>
          :queue if not session.can_deal => <NothingToDeal/>
          :result if not session.can_deal => <div class="stack"><NothingToDeal/><BestPrices/></div>
          :queue => <QueueScreen/>
          :result => <ResultScreen/>
        }
      </tabs.Panel>
    </main>
    <dialog.ConfirmDialog/>
    <toasts.ToastList/>
    <tooltips.Tooltips/>
  </div>
}

view ExampleNote() {
  <p class="example-note">
    "You sell a staff scheduler, and have interviewed twelve prospects. Give each feature to a plan, and see who moves. "
    <button class="link" on.click={studies.start_blank()}>"Use your own interviews"</button>
  </p>
}

view NothingToDeal() {
  <div class="panel nothing">
    <h2>"There's nothing to place yet"</h2>
    <p class="muted">"Write down what at least one prospect needs, and what they'd pay."</p>
    <button class="primary" on.click={screens.show(:interviews)}>"Go to the interviews"</button>
  </div>
}

view Tools() {
  var shows_help = false

  <div class="tools">
    <button
      class="ghost icon"
      aria-label="Undo"
      data-tip="Undo"
      disabled={not session.can_undo}
      on.click={session.step_back()}
    >
      <Icon name={icons.undo_2}/>
    </button>
    <button
      class="ghost icon"
      aria-label="Redo"
      data-tip="Redo"
      disabled={not session.can_redo}
      on.click={session.step_forward()}
    >
      <Icon name={icons.redo_2}/>
    </button>
    <button
      class="ghost icon"
      aria-label="Help"
      data-tip="How it works"
      on.click={@shows_help = true}
    >
      <Icon name={icons.circle_question_mark}/>
    </button>
  </div>
  if @shows_help { <Help on.close={@shows_help = false}/> }
}
