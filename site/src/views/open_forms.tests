// A form may be open while another tab changes the study. It only ever saves for the two fragments
// that it was opened for.
import json
import test_tabs { BrowserTab, css, open_tab, wait }
import ./helpers {
  add_fragment, begin_same_base_link, choose_from_new_menu, edit_fragment, open_file, open_saved,
  saved_file, study_of, yearly_a, yearly_b,
}

with test_tabs

table Meanwhile       | refusal: Str {
  edits_one           | ""
  unticks_one         | ""
  removes_and_undoes  | ""
  replaces_and_undoes | ""
  removes_the_earlier | "“A” is no longer in the study"
  removes_the_later   | "“B” is no longer in the study"
  undoes_and_pastes   | "“B” is no longer in the study"
  opens_a_copy        | "The study has been replaced"
  starts_the_example  | "The study has been replaced"
}

fn start_the_example(tab: BrowserTab) {
  choose_from_new_menu(tab, "The example")
  tab.click("Replace")
}

// The copy has the same ids, names and figures.
fn open_a_copy(tab: BrowserTab) {
  open_file(tab, saved_file(tab))
  tab.click("Replace")
}

fn act(tab: BrowserTab, meanwhile: Meanwhile) {
  match meanwhile {
    :edits_one => edit_fragment(tab, "A", "2008 100, 2009 151")
    :unticks_one => tab.click("Use B")
    :removes_the_earlier | :removes_and_undoes => tab.click("Remove A")
    :removes_the_later => tab.click("Remove B")
    :undoes_and_pastes => {
      tab.click("Undo")
      add_fragment(tab, "Another", "2012 7")
    }
    :opens_a_copy => open_a_copy(tab)
    :starts_the_example | :replaces_and_undoes => start_the_example(tab)
  }

  if meanwhile is :removes_and_undoes | :replaces_and_undoes { tab.click("Undo") }
  wait(1s)
}

test "a link is saved just if both of its fragments are still there, in the same study" {
  set_time_limit(5m)
  other = open_saved(study_of(["2008 100, 2009 150"]))
  add_fragment(other, "B", "2012 100, 2013 101")
  tab = open_tab("/")
  begin_same_base_link(tab)
  meanwhile = each(Meanwhile.all)
  act(other, meanwhile)

  before = other.stored(:local, "study")
  tab.click("Link them")
  wait(1s)
  if meanwhile.refusal.is_empty() {
    expect tab.count(css("dialog")) == 0
    expect other.has_text(css(".your-link"), "Your link from “A” to “B”")
  } else {
    expect other.stored(:local, "study") == before
    expect tab.has_text(css("dialog [role=alert]"), meanwhile.refusal)
  }
}

test "periods aren't saved for the fragments of a study that has replaced theirs" {
  set_time_limit(120s)
  (other, tab) = (open_saved(study_of([yearly_a, yearly_b])), open_tab("/"))
  tab.click("Choose periods for “A” with “B”")
  tab.click("Tick this run")
  act(other, :opens_a_copy)

  before = other.stored(:local, "study")
  tab.click("Match on these")
  wait(1s)
  expect other.stored(:local, "study") == before
  expect tab.has_text(css("dialog .warning"), "The study has been replaced")
}

test "periods aren't saved into a study that has replaced theirs, even before this tab has heard" {
  var study = study_of([yearly_a, yearly_b])
  tab = open_saved(study)
  tab.click("Choose periods for “A” with “B”")
  tab.click("Tick this run")
  is_replaced = each(false, true)
  if is_replaced { study.stamp += 1 }
  tab.store(:local, "study", json.encode(study), is_heard: false)
  tab.click("Match on these")
  expect tab.stored(:local, "study")?.contains(`"picks":[]`) == is_replaced
}
