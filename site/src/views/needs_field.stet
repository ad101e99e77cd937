// The chips are drawn here, since MultiSelect gives Enter to its first suggestion, and cuts a name
// at any comma.
import browser
import widgets/combobox { Combobox }
import ../rules/dividing { divided }
import ../rules/needs { Need, NeedsDraft }
import ../session

const remove_buttons = ".needs .chip-remove"

// A field also loses the focus to another tab or window, where it stays the active element, and to
// the question about discarding the form. It gets it back afterwards.
fn has_moved_on() -> Bool {
  document.active_element?.id != "needs" and document.query_selector("dialog.confirm") is none
}

pub view NeedsField(edit draft: NeedsDraft) {
  var announcement = ""
  var is_pressing = false
  live chips = @draft.chips()
  live suggestions = @draft.suggestions(session.study)

  task watch_presses {
    loop {
      await Window.wait_for(["mousedown"])
      @is_pressing = true
      await Window.wait_for(["mouseup"])
      @is_pressing = false
    }
  }

  // A new chip could move a button from under the press that took the focus, so this waits.
  action leave() {
    restart if running

    await until not @is_pressing
    if has_moved_on() { enter() }
  }

  fn announce_added_by(change: fn()) {
    before = copy @chips
    change()
    added = @chips.filter(need => not before.has(need)).map(need => need.name)
    if not added.is_empty() { @announcement = "Added: {added.join(", ")}" }
  }

  fn enter() { announce_added_by(() => @draft.enter()) }

  fn pick(need: Need) { announce_added_by(() => @draft.pick(session.study, need)) }

  fn hear_input(typed: Str) {
    announce_added_by(() => @draft.set_typed(session.study, typed))
  }

  // The browser would turn a pasted list's line breaks into spaces.
  fn hear_paste(paste: TextEvent) {
    (start, end) = paste.selection else return
    if divided(paste.text, :field).size == 1 { return }
    paste.prevent_default()
    hear_input("{@draft.typed[..start]}{paste.text}{@draft.typed[end..]}")
    enter()
  }

  fn remove(need: Need) {
    @draft.remove(need)
    @announcement = "Removed: {need.name}"
    Window.focus("needs")
  }

  fn correct(need: Need) {
    @draft.correct(need)
    @announcement = "Editing: {need.name}"
    Window.focus("needs")
  }

  // The list keeps the keys that it uses, such as Enter on a shaded suggestion.
  fn press_in_field(key: KeyEvent) {
    last = if @draft.typed.is_empty() { copy @chips.last() } else { none }
    match (key.key, last) {
      ("Enter", _) if not @draft.typed.is_blank() => enter()
      ("Escape", _) if @draft.corrected is not none => @draft.put_back()
      ("Backspace", some(need)) if not key.repeat => correct(need)
      ("ArrowLeft", some(_)) => Window.focus_match(remove_buttons, @chips.size - 1)
      else => return
    }

    key.prevent_default()
  }

  fn press_on_chip(key: KeyEvent, at: Int, need: Need) {
    match key.key {
      "ArrowLeft" => if at > 0 { Window.focus_match(remove_buttons, at - 1) }
      "ArrowRight" if at + 1 < @chips.size => Window.focus_match(remove_buttons, at + 1)
      "ArrowRight" => Window.focus("needs")
      "Backspace" => correct(need)
      "Delete" => remove(need)
      else => return
    }

    key.prevent_default()
  }

  <div class="needs">
    <label for="needs">"Won't buy without"</label>
    // This borrows MultiSelect's classes, so that Stet's look draws chips and input as one field.
    <div class="multi-select" on.keydown={if event.in_text_field { press_in_field(event) }}>
      for at, need in @chips key need.name {
        // A press on a chip leaves the focus in the field.
        <span class="chip" on.keydown={press_on_chip(event, at, need)} on.mousedown.prevent={}>
          <button type="button" class="plain" tabindex="-1" on.click={correct(need)}>
            {need.name}
            if need.is_new(session.study) { " " <small>"new"</small> }
          </button>
          " "
          <button
            type="button"
            class="chip-remove"
            tabindex="-1"
            aria-label="Remove: {need.name}"
            on.click={remove(need)}
          >
            "×"
          </button>
        </span>
      }
      <Combobox
        id="needs"
        text={@draft.typed}
        options={@suggestions}
        no_options=""
        on.input={hear_input(value)}
        on.pick={pick(value)}
        on.paste={hear_paste(event)}
        on.focusout={leave()}
      >
        view row(need) { {need.name} }
      </Combobox>
    </div>
    <small class="muted">"Pick a feature, or type a new one and press Enter."</small>
    <span class="sr-only" role="status">{@announcement}</span>
  </div>
}
