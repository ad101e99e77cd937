import widgets/dialog
import widgets/shortcuts
import ../keys

pub view Help(on.close) {
  <dialog.Dialog aria-label="How it works" on.close={on.close()}>
    <h2>"How it works"</h2>
    <div class="stack">
      <p>
        <b>"A plan has everything below it. "</b>
        "So a verdict names the cheapest plan that gets a feature."
      </p>
      <p>
        <b>"People buy the cheapest plan that will do. "</b>
        "It has to meet all their needs and fit their budget, or they walk away."
      </p>
      <p>
        <b>"Undecided means uncertain. "</b>
        "A likely choice counts only the verdicts so far. Revenue is a range until no open feature could change it."
      </p>
      <p>
        <b>"The telling features come first. "</b>
        "Prospects are cut in half by budget, and the queue starts where the halves disagree most."
      </p>
      <shortcuts.Sheet class="wide-only" commands={keys.commands}/>
    </div>
    <footer><button on.click={on.close()}>"Close"</button></footer>
  </dialog.Dialog>
}
