// Putting another study in place of the one that's open, and passing one on as a file.
import browser
import json
import widgets/dialog
import widgets/toasts
import ./rules/example { example, would_lose_work }
import ./rules/reading { read_file }
import ./rules/study { Study }
import ./screens
import ./session

pub live is_example = session.study.prospects == example().prospects

// Undo doesn't outlast a reload, so ask before someone's own work goes. With no `next`, it's a
// blank study that has the present plans.
fn may_replace(next: Study?) -> Bool {
  session.catch_up()
  if not would_lose_work(session.study, next else Study(session.study.plans)) { return true }
  await dialog.confirm(
    "Replace your study?",
    detail: "Undo can bring it back for a while, but not once you leave this page. To keep it, save it to a file first.",
    accept: "Replace",
    is_destructive: true,
  )
}

pub action start_blank() {
  skip if running

  if not await may_replace(none) { return }
  session.replace_study(Study(session.study.plans), "You've started a blank study.")
  screens.show(:interviews)
}

pub action open_example() {
  skip if running

  if await may_replace(example()) { session.replace_study(example(), "This is the example.") }
}

pub action open_file(file: File) {
  queue if running

  text = await Files.read_text(file) else ""
  opened = read_file(text) catch refusal {
    toasts.show(refusal.message, kind: :error)
    return
  }

  if await may_replace(copy opened) {
    session.replace_study(opened, "The study was opened from a file.")
  }
}

pub fn download() {
  session.catch_up()
  Files.download(File([json.encode(session.study)], "which-plan-gets-it.json"))
}
