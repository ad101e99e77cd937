// The study that's open, and what follows from it.
import storage
import extra/undo
import widgets/toasts
import ./rules/comparison { verdict_after_press }
import ./rules/cushion { Cushion }
import ./rules/entered { EnteredInterview, EnteredNotes }
import ./rules/example { example }
import ./rules/forecast { forecast }
import ./rules/intake { Outcome, take_in }
import ./rules/ladder { standings }
import ./rules/moves { Move, moves, moves_between_studies }
import ./rules/names { Name }
import ./rules/plans { FeatureId, NamedPlans, Plans, Tier }
import ./rules/queue { queue }
import ./rules/reading { read_saved }
import ./rules/study { Feature, Study, Transcript }
import ./rules/table_search { Change, with_changes }
import ./rules/words { dollars, listed }

// What was done last, and who it moved.
pub data News { headline: Text, moves: List<Move> }

// Versions of one study have the same lineage, so an id means the same person in each.
data Version { study: Study, lineage: Int }

pub var news: News? = none
var history = undo.History<Version>.new(max_steps: 200)
var lineage = 0

live saved =
  storage.slot("study", example(), from_text: read_saved, on.outside_change: forget_history())

pub live study = @saved.value
pub live is_unreadable = @saved.is_unreadable
pub live can_undo = @history.can_undo()
pub live can_redo = @history.can_redo()

pub live can_deal = not @study.features.is_empty() and not @study.prospects.is_empty()
pub live cards = queue(@study)
pub live ladder = standings(@study)
pub live revenue = forecast(@study.plans, @study.verdicts, @study.prospects)

// Once another tab has changed the study, Undo here would erase that tab's work.
fn forget_history() {
  @history.clear()
  @news = none
}

// A tab that the browser has put to sleep doesn't hear of other tabs' saves.
pub fn catch_up() { @saved.read_again() }

// Catches up, and says so if the screen was out of date. A press that was made on it is dropped,
// since its ids and figures may stand for something else by now.
fn was_behind() -> Bool {
  shown = copy @study
  catch_up()
  if @study == shown { return false }
  toasts.show("Another tab had changed the study. This is how it stands now, so try again.")
  true
}

// A change that takes one press, such as a verdict.
fn decide(headline: Str, make_change: fn(edit Study)) {
  if not was_behind() { change(headline, make_change) }
}

fn current() -> Version { Version { study: @study, lineage: @lineage } }

fn change<E>(headline: Str, make_change: fn(edit Study) fails E) fails E {
  catch_up()
  var changed = current()
  make_change(edit changed.study)
  step_to(changed, headline)
}

// Every change to the study goes through here, and is one step to undo.
fn step_to(next: Version, headline: Str) {
  if next.study == @study { return }
  @history.record(current())
  save(next, headline)
}

fn save(next: Version, headline: Str) {
  moved = if next.lineage == @lineage {
    moves(@study, next.study)
  } else {
    moves_between_studies(@study, next.study)
  }

  @news = News { headline, moves: moved }
  @lineage = next.lineage
  @saved.set(next.study)
}

pub fn step_back() {
  if was_behind() { return }
  var earlier = current()
  if @history.undo(edit earlier) { save(earlier, "Undone.") }
}

pub fn step_forward() {
  if was_behind() { return }
  var later = current()
  if @history.redo(edit later) { save(later, "Redone.") }
}

fn name_of(id: FeatureId) -> Text { @study.feature(id)?.name else "" }

pub fn place(id: FeatureId, tier: Tier, before: FeatureId? = none) {
  decide(
    "{name_of(id)} goes in {@study.plans.at(tier).name}.",
    it => it.place(id, tier, before: before),
  )
}

pub fn make_changes(changes: [Change]) {
  headline = "{listed(changes.map(each => name_of(each.id)))} moved."
  decide(headline, it => it = with_changes(it, changes))
}

pub fn reopen(id: FeatureId) {
  decide("{name_of(id)} goes back in the queue.", it => it.reopen(id))
}

pub fn press_cell(id: FeatureId, tier: Tier) {
  match verdict_after_press(@study.verdicts, id, tier) {
    some(lowest) => place(id, lowest)
    none => reopen(id)
  }
}

pub fn reopen_all() {
  decide("Every feature goes back in the queue.", it => it.reopen_all())
}

pub fn postpone(id: FeatureId) {
  decide("{name_of(id)} goes to the back of the queue.", it => it.postpone(id))
}

fn price_news(plans: Plans) -> Text {
  "The plans cost {listed(Tier.all.map(tier => dollars(plans.price(tier))))}."
}

pub fn use_prices(plans: NamedPlans) { decide(price_news(plans), it => it = it.priced_at(plans)) }

pub fn set_cushion(cushion: Cushion) {
  decide("The cushion is {cushion}%.", it => it.set_cushion(cushion))
}

pub fn set_kept(tier: Tier, is_kept: Bool) {
  name = copy @study.plans.at(tier).name
  headline = if is_kept { "{name} keeps its price." } else { "{name} needn't keep its price." }
  decide(headline, it => it.set_kept(tier, is_kept))
}

pub fn add_feature(name: Name, summary: Str) {
  change("{name} joins the queue.", it => it.add_feature(name, summary))
}

// A form can stay open while another tab changes what it shows, or gives its id to something else.
// So each edit below takes what the form had `seen`, and fails with this if that's no longer there.
pub table Outdated | message: Str {
  form             | "Another tab has changed this since you opened it, so nothing was saved. Copy what you need, and open it again."
  notes            | "Another tab had changed the study, so nothing was added. Check who's added now, and try again."
}

pub fn set_plans(seen: Plans, plans: NamedPlans) {
  change(price_news(plans), it => {
    if it.plans != seen { fail Outdated.form }
    it = it.priced_at(plans)
  })
}

// It adds a prospect if none was seen.
pub fn record(seen: Transcript?, entered: EnteredInterview) {
  change("{entered.name}'s interview was saved.", it => {
    if seen is some(earlier) and not it.has_transcript(earlier) { fail Outdated.form }
    if entered.has_outdated_need(it) { fail Outdated.form }
    it.record(entered.interview(), replacing: seen?.prospect.id)
  })
}

pub fn record_all(seen: Outcome, entered: EnteredNotes) {
  change("Added {listed(seen.added)}.", it => {
    intake = take_in(it, entered.interviews)
    if intake.outcome != seen or entered.has_outdated_need(it) { fail Outdated.notes }
    it = intake.study
  })
}

pub fn remove_prospect(seen: Transcript) {
  change("{seen.prospect.name} was removed.", it => {
    if not it.has_transcript(seen) { fail Outdated.form }
    it.remove_prospect(seen.prospect.id)
  })
}

pub fn revise_feature(seen: Feature, name: Name, summary: Str) {
  change("{name} was edited.", it => {
    if not it.features.has(seen) { fail Outdated.form }
    it.revise_feature(seen.id, name, summary)
  })
}

pub fn remove_feature(seen: Feature) {
  change("{seen.name} was removed.", it => {
    if not it.features.has(seen) { fail Outdated.form }
    it.remove_feature(seen.id)
  })
}

pub fn replace_study(other: Study, headline: Str) {
  catch_up()
  step_to(Version { study: other, lineage: @lineage + 1 }, headline)
}
