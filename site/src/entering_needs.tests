// Whatever is done in the needs field, an interview has the needs that were entered, and no others.
import json
import random
import test_tabs { BrowserTab, css, open_tab, role }
import ./rules/helpers { id_of, study_of }
import ./rules/study { Study }
import ./views/helpers as page_helpers {
  look_away, needs_label, paste_notes, save_from_another_tab, saved_study,
}

with test_tabs

// Each name is part of the one before it, so the list offers the wrong one first.
table Words | text: Str          | is_listed: Bool {
  longest   | "Old sales report" | true
  longer    | "Sales report"     | true
  unlisted  | "Les report"       | false
  short     | "Report"           | true
  scrap     | "Port"             | false
}

type Ending = enter | comma | next_field | arrow_and_enter | click
data Entry { words: Words, is_shouted: Bool, ending: Ending }

fn listed_names() -> List<Text> {
  Words.all.filter(words => words.is_listed).map(words => Text(words.text))
}

// Starts over, with the form for Ada, who needs nothing yet.
fn open_form(tab: BrowserTab) {
  var study = study_of([("Ada", 50, "")])
  for name in listed_names() { study.add_feature(name, "") }
  save_from_another_tab(tab, json.encode(study))
  tab.click("Interviews")
  tab.click("Edit Ada")
}

// Returns the need that it should give.
fn make(tab: BrowserTab, entry: Entry) -> Text {
  typed: Text = if entry.is_shouted { entry.words.text.upper_ascii() } else { entry.words.text }
  tab.type(needs_label, typed)
  expect tab.count(css("[role=option][aria-selected=true]")) == 0
  offered = tab.texts(role(:option))
  match (entry.ending, offered.first()) {
    (:arrow_and_enter, some(first)) => {
      tab.press("down")
      tab.press("enter")
      return first
    }
    (:click, some(first)) => {
      tab.click(role(:option, first))
      return first
    }
    (:comma, _) => tab.press(",")
    (:next_field, _) => tab.press("tab")
    else => tab.press("enter")
  }

  if entry.words.is_listed { entry.words.text } else { typed }
}

fn expect_just(tab: BrowserTab, entries: [Entry], saves_by_enter: Bool) {
  open_form(tab)
  var needs = List<Text>()
  for entry in entries {
    need = make(tab, entry)
    if not needs.any(other => other.equals_no_case_ascii(need)) { needs.push(need) }
  }

  new_needs = needs.filter(need => not listed_names().has(need))
  expect tab.texts(css(".chip"))
    == needs.map(need => if new_needs.has(need) { "{need} new ×" } else { "{need} ×" })

  if saves_by_enter {
    tab.click(needs_label)
    tab.press("enter")
  } else {
    tab.click("Save")
  }

  study = saved_study(tab)
  expect study.transcript(study.prospects[0]).needs == needs
  expect study.features.map(feature => feature.name) == listed_names() + new_needs
}

test "an interview has just the needs that were typed or picked" {
  set_time_limit(180s)
  tab = open_tab("/")
  var entries = Words.all.flat_map(words => Ending.all.flat_map(ending => [
    Entry { words, is_shouted: false, ending },
    Entry { words, is_shouted: true, ending },
  ]))

  var dice = random.new(1)
  for saves_by_enter in [false, true] {
    dice.shuffle(edit entries)
    for some_entries in entries.chunks(3) { expect_just(tab, some_entries, saves_by_enter) }
  }
}

// Each is a way for the feature Report to be in a form.
type Way = entered | picked | half_typed | being_corrected | pasted_notes

table Meddling   | outdates: Bool {
  rename         | true
  recase         | true
  remove         | true
  remove_and_add | true
  describe       | false
  rename_another | false
}

fn put_in_form(tab: BrowserTab, way: Way) {
  open_form(tab)
  match way {
    :entered => _ = make(tab, Entry { words: :short, is_shouted: true, ending: :enter })
    :picked => {
      tab.click(needs_label)
      tab.click(role(:option, "Report"))
    }
    :half_typed => {
      tab.type(needs_label, "report")
      look_away(tab, needs_label)
    }
    :being_corrected => {
      tab.type(needs_label, "Report,")
      tab.press("backspace")
    }
    :pasted_notes => {
      tab.click("Cancel")
      paste_notes(tab, "Bo, 40, report")
    }
  }
}

fn meddled(take study: Study, meddling: Meddling) -> Study {
  id = id_of(study, "Report")
  match meddling {
    :rename => study.revise_feature(id, "Summary", "")
    :recase => study.revise_feature(id, "REPORT", "")
    :remove | :remove_and_add => study.remove_feature(id)
    :describe => study.revise_feature(id, "Report", "It's on one page.")
    :rename_another => study.revise_feature(id_of(study, "Sales report"), "Summary", "")
  }

  if meddling == :remove_and_add { study.add_feature("Report", "") }
  study
}

test "no form brings back a feature that another tab has renamed or removed" {
  set_time_limit(180s)
  tab = open_tab("/")
  var wrong = List<Text>()
  for way in Way.all {
    for meddling in Meddling.all {
      for is_heard in [true, false] {
        put_in_form(tab, way)
        newer = meddled(saved_study(tab), meddling)
        save_from_another_tab(tab, json.encode(newer), is_heard: is_heard)
        tab.click(if way == :pasted_notes { "Add them" } else { "Save" })
        study = saved_study(tab)
        is_open = tab.count(css("dialog")) == 1
        is_right = if meddling.outdates {
          study == newer and is_open and tab.has_text(css("dialog"), "Another tab ha")
        } else {
          not is_open
            and study.features == newer.features
            and study.prospects.last()?.needs == [id_of(study, "Report")]
        }

        if not is_right { wrong.push("{way.name} {meddling.name}") }
        if is_open { tab.click("Cancel") }
      }
    }
  }

  expect wrong == []
}
