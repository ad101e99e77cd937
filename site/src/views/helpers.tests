// What the page tests share: ways to open the page, to work it, and to read it back.
import test_tabs { BrowserTab, css, open_tab }
import ../rules/reading { read_saved }
import ../rules/study { Study }

pub const needs_label = "Won't buy without"

// These keys give "the finished example", which has 12 features and revenue of $1,070.
pub const finishing_keys = "323311112211"

pub fn press_keys(tab: BrowserTab, keys: Str) {
  for key in keys.chars { tab.press("{key}") }
}

// Places the example's features by their keys, where "3" is Business. They're dealt in this order:
// locations, payroll, sign-on, auto-scheduling, swaps, texts, phone, clock, approvals, audit, costs
// and API.
pub fn open_and_place(keys: Str) -> BrowserTab {
  tab = open_tab("/")
  press_keys(tab, keys)
  tab
}

// It's left on Queue, unless another screen is named.
pub fn open_finished_example(screen: Str? = none, browser: Str = "tab") -> BrowserTab {
  tab = open_tab("/", browser: browser)
  press_keys(tab, finishing_keys)
  if screen is some(label) { tab.click(label) }
  tab
}

// Starts a blank study, on the Interviews screen, and pastes these notes into it.
pub fn open_with_notes(notes: Str) -> BrowserTab {
  tab = open_tab("/")
  tab.click("Use your own interviews")
  add_notes(tab, notes)
  tab
}

// Leaves the form open.
pub fn paste_notes(tab: BrowserTab, notes: Str) {
  tab.click("Interviews")
  tab.click("Paste notes")
  tab.paste(css("#notes"), notes)
}

pub fn add_notes(tab: BrowserTab, notes: Str) {
  paste_notes(tab, notes)
  tab.click("Add them")
}

// Leaves the form open.
pub fn begin_interview(tab: BrowserTab, name: Str, budget: Str, needs: [Str] = []) {
  tab.click("Interviews")
  tab.click("Add an interview")
  tab.type("Name", name)
  tab.type("Monthly budget, $", budget)
  for need in needs {
    tab.type(needs_label, need)
    tab.press("enter")
  }
}

pub fn add_interview(tab: BrowserTab, name: Str, budget: Str, needs: [Str] = []) {
  begin_interview(tab, name, budget, needs: needs)
  tab.click("Save")
}

// What the needs field holds.
pub fn chips(tab: BrowserTab) -> List<Text> {
  tab.texts(css(".chip")).map(chip => chip.replace(" ×", ""))
}

// Each has its plan after it, as in "Audit log Team".
pub fn needs_of(tab: BrowserTab, name: Str) -> List<Text> {
  tab.click("Interviews")
  tab.texts(css("tr:has([aria-label='Edit {name}']) .tag"))
}

// Gives each card that's dealt to the plan that's paired with its name.
pub fn place_all(tab: BrowserTab, verdicts: [(Str, Str)]) {
  tab.click("Queue")
  for _ in verdicts {
    dealt = tab.texts(css(".face h2"))[0]
    (_, plan) = verdicts.first_where(((name, _)) => name == dealt) else panic("it has a verdict")
    tab.click("Put it in {plan}")
  }
}

// The figure at the top of Queue or Result, whichever is showing.
pub fn shown_revenue(tab: BrowserTab) -> Text {
  [figure] = tab.texts(css(".headline .revenue")) else panic("the screen has one headline")
  figure
}

pub fn revenue_on_queue(tab: BrowserTab) -> Text {
  tab.click("Queue")
  shown_revenue(tab)
}

pub fn set_cushion(tab: BrowserTab, typed: Str) {
  tab.type("Cushion", typed)
  tab.press_in("Cushion", "enter")
}

// Whether each plan's price is kept, from the cheapest up.
pub fn kept_prices(tab: BrowserTab) -> List<Bool> {
  ["Starter", "Team", "Business"].map(plan => tab.is_checked("Keep this price for {plan}"))
}

pub fn saved_text(tab: BrowserTab) -> Text {
  tab.stored(:local, "study") else panic("a study has been saved")
}

pub fn saved_study(tab: BrowserTab) -> Study {
  read_saved(saved_text(tab)) else panic("the saved study can be read")
}

// A tab that's asleep doesn't hear of it.
pub fn save_from_another_tab(tab: BrowserTab, text: Str, is_heard: Bool = true) {
  tab.store(:local, "study", text, is_heard: is_heard)
}

pub fn choose_file(tab: BrowserTab, text: Str) {
  tab.add_file("study.json", "application/json", text.bytes)
  tab.type(css("input[type=file]"), "study.json")
}

// Goes to another tab and comes back. A browser tells the field that it has lost the focus, though
// it's still the page's active element.
pub fn look_away(tab: BrowserTab, focused: Str) {
  for event in ["blur", "focusout"] { tab.fire_event(focused, event) }
  tab.hide()
  tab.show()
}
