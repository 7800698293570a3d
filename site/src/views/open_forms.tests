// A form may be open while another tab changes the study. A fragment's form then keeps both tabs'
// work, and a link's or a pick's only ever saves for the two fragments that it was opened for.
import json
import test_tabs { BrowserTab, css, open_tab, wait }
import ./helpers {
  add_fragment, begin_same_base_link, choose_from_new_menu, edit_fragment, fragment_names,
  headline_of, open_file, open_saved, open_two_reports, saved_file, study_of, yearly_a, yearly_b,
}

with test_tabs

test "saving an edit doesn't overwrite a fragment of the study that another tab has started" {
  set_time_limit(120s)
  (tab, other) = (open_tab("/"), open_tab("/"))
  tab.click("Edit Inquiry annex")
  other.click("Start your own")
  add_fragment(other, "Mine", "2010 1\n2011 2")
  wait(1s)
  expect tab.has_text(css("dialog .warning"), "yours will be saved as a new one")
  tab.click("Save changes")
  wait(1s)
  expect fragment_names(other) == ["Inquiry annex", "Mine"]
}

type WhileEditing = renames_it | removes_it | edits_another | unticks_it | replaces_the_study

test "whatever another tab does while a fragment is being edited, both tabs' work is kept" {
  set_time_limit(120s)
  (tab, other) = (open_tab("/"), open_tab("/"))
  tab.click("Edit Inquiry annex")
  tab.type("Name", "Ours")
  meanwhile = each(WhileEditing.all)
  match meanwhile {
    :renames_it | :edits_another => {
      other.click(
        if meanwhile == :renames_it { "Edit Inquiry annex" } else { "Edit Ministry bulletin" }
      )
      other.type("Name", "Theirs")
      other.click("Save changes")
    }
    :removes_it => other.click("Remove Inquiry annex")
    :unticks_it => other.click("Use Inquiry annex")
    :replaces_the_study => {
      other.click("Start your own")
      add_fragment(other, "Theirs", "2010 1")
    }
  }

  wait(1s)
  theirs = fragment_names(other).filter(name => name != "Inquiry annex")
  tab.click("Save changes")
  wait(1s)
  expect fragment_names(other).sorted() == (theirs + ["Ours"]).sorted()
}

fn start_the_example(tab: BrowserTab) {
  choose_from_new_menu(tab, "The example")
  tab.click("Replace")
}

// The copy has the same ids, names and figures.
fn open_a_copy(tab: BrowserTab) {
  open_file(tab, saved_file(tab))
  tab.click("Replace")
}

table WhileLinking    | refusal: Str {
  edits_one           | ""
  unticks_one         | ""
  removes_and_undoes  | ""
  replaces_and_undoes | ""
  removes_the_earlier | "“A” is no longer in the study"
  removes_the_later   | "“B” is no longer in the study"
  undoes_and_pastes   | "“B” is no longer in the study"
  opens_a_copy        | "The study has been replaced"
  starts_the_example  | "The study has been replaced"
}

fn act(tab: BrowserTab, meanwhile: WhileLinking) {
  match meanwhile {
    :edits_one => edit_fragment(tab, "A", "2008 100, 2009 151")
    :unticks_one => tab.click("Use B")
    :removes_the_earlier | :removes_and_undoes => tab.click("Remove A")
    :removes_the_later => tab.click("Remove B")
    :undoes_and_pastes => {
      tab.click("Undo")
      add_fragment(tab, "Another", "2012 7")
    }
    :opens_a_copy => open_a_copy(tab)
    :starts_the_example | :replaces_and_undoes => start_the_example(tab)
  }

  if meanwhile is :removes_and_undoes | :replaces_and_undoes { tab.click("Undo") }
  wait(1s)
}

test "a link is saved just if both of its fragments are still there, in the same study" {
  set_time_limit(5m)
  other = open_saved(study_of(["2008 100, 2009 150"]))
  add_fragment(other, "B", "2012 100, 2013 101")
  tab = open_tab("/")
  begin_same_base_link(tab)
  meanwhile = each(WhileLinking.all)
  act(other, meanwhile)

  before = other.stored(:local, "study")
  tab.click("Link them")
  wait(1s)
  if meanwhile.refusal.is_empty() {
    expect tab.count(css("dialog")) == 0
    expect other.has_text(css(".your-link"), "Your link from “A” to “B”")
  } else {
    expect other.stored(:local, "study") == before
    expect tab.has_text(css("dialog [role=alert]"), meanwhile.refusal)
  }
}

const replaced: Str =
  "The study has been replaced since this form was opened, so the link can’t be saved."

fn save_link(tab: BrowserTab) {
  wait(1s)
  tab.click("Link them")
  wait(1s)
}

test "a link's form saves nothing into the study that another tab has started" {
  set_time_limit(120s)
  (tab, other) = (open_tab("/"), open_tab("/"))
  begin_same_base_link(tab)
  other.click("Start your own")
  saves_first = each(false, true)
  if saves_first { save_link(tab) }
  add_fragment(other, "Old", "2008 100, 2009 150")
  add_fragment(other, "New", "2012 100, 2013 101")
  if not saves_first { save_link(tab) }

  expect headline_of(other) == "Prices rose 1.0% from 2012 to 2013"
  expect other.has_text(css(".steps"), "in 2 pieces") and other.count(css(".your-link")) == 0
  expect tab.texts(css("dialog [role=alert]")) == [replaced]
  expect tab.texts(css("dialog h2")) == ["Link “Inquiry annex” to “Ministry bulletin”"]
}

test "nothing is saved for an overlap that another tab has taken away" {
  set_time_limit(120s)
  (tab, other) = (open_two_reports(), open_tab("/"))
  tab.click("Choose periods for “A” with “B”")
  tab.click("Tick this run")
  other.click("Remove B")
  wait(1s)
  tab.click("Match on these")
  expect tab.is_visible("These two fragments no longer overlap.")
  expect tab.stored(:local, "study")?.contains(`"picks":[]`) == true
}

test "periods aren't saved for the fragments of a study that has replaced theirs" {
  set_time_limit(120s)
  (other, tab) = (open_saved(study_of([yearly_a, yearly_b])), open_tab("/"))
  tab.click("Choose periods for “A” with “B”")
  tab.click("Tick this run")
  open_a_copy(other)
  wait(1s)

  before = other.stored(:local, "study")
  tab.click("Match on these")
  wait(1s)
  expect other.stored(:local, "study") == before
  expect tab.has_text(css("dialog .warning"), "The study has been replaced")
}

test "periods aren't saved into a study that has replaced theirs, even before this tab has heard" {
  set_time_limit(120s)
  var study = study_of([yearly_a, yearly_b])
  tab = open_saved(study)
  tab.click("Choose periods for “A” with “B”")
  tab.click("Tick this run")
  is_replaced = each(false, true)
  if is_replaced { study.stamp += 1 }
  tab.store(:local, "study", json.encode(study), is_heard: false)
  tab.click("Match on these")
  expect tab.stored(:local, "study")?.contains(`"picks":[]`) == is_replaced
}
