import icons { Icon }
import widgets/tabs
import widgets/toasts
import widgets/tooltips
import ./keys
import ./screens { Screen }
import ./session
import ./views/interviews_screen { InterviewsScreen }
import ./views/queue_screen { QueueScreen }
import ./views/result_screen { ResultScreen }

view Page() {
  <div class="page" on.keydown={keys.press(event)}>
    <header class="top">
      <h1>"Which Plan Gets It"</h1>
      <tabs.Tabs
        id="screens"
        aria-label="Steps"
        items={Screen.all}
        selected={screens.current}
        on.select={screens.show(value)}
      >
        view label(screen) { {screen.label} }
      </tabs.Tabs>
      <Tools/>
    </header>
    if session.is_unreadable {
      <p class="alert warning" role="alert">
        "The study that was saved in this browser couldn't be read, so this is the example."
      </p>
    }
    <main>
      <tabs.Panel id="screens">
        match screens.current {
          :interviews => <InterviewsScreen/>
          :queue => <QueueScreen/>
          :outcome => <ResultScreen/>
        }
      </tabs.Panel>
    </main>
    <toasts.ToastList/>
    <tooltips.Tooltips/>
  </div>
}

view Tools() {
  <div class="tools">
    <button
      class="ghost icon"
      aria-label="Undo"
      data-tip="Undo"
      disabled={not session.can_undo}
      on.click={session.step_back()}
    >
      <Icon name={icons.undo_2}/>
    </button>
    <button
      class="ghost icon"
      aria-label="Redo"
      data-tip="Redo"
      disabled={not session.can_redo}
      on.click={session.step_forward()}
    >
      <Icon name={icons.redo_2}/>
    </button>
  </div>
}
