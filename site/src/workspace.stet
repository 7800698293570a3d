// The study that's open, and all that follows from it. It's saved in the browser at each change.
import storage
import extra/undo
import ./link { Link }
import ./comparison { Alternative }
import ./example { example_study }
import ./leeway { overlap_by_overlap }
import ./paste { read_paste }
import ./pick { Pick }
import ./seams { seams_of }
import ./series { Choices, Inputs, build }
import ./sources { families_of, read_sources }
import ./study { Study }
import ./trend

// A saved number has to fit a float exactly.
const stamp_count = 1_000_000_000_000_000

var history = undo.History<Study>.new(max_steps: 200)

// Undo would erase what another tab has done, so its history ends there.
live store = storage.slot("study", example_study(), on.outside_change: @history.clear())

pub live study = @store.value
pub live choices = @study.choices
pub live is_unreadable = @store.is_unreadable
pub live can_undo = @history.can_undo()
pub live can_redo = @history.can_redo()

live fragments = @study.fragments
live inflation_text = @study.inflation?.text
pub live sources = read_sources(@fragments)
pub live prices = read_paste(@inflation_text else "").figures

live ticked = @study.ticked()
live ticked_fragments = @ticked.fragments
pub live ticked_sources = read_sources(@ticked_fragments)

pub live inputs = Inputs {
  families: families_of(@ticked_sources),
  links: @ticked.links,
  picks: @ticked.picks,
  prices: @prices,
}

pub live series = build(@inputs, @choices)
pub live pieces = trend.pieces(@series)
pub live seams = seams_of(@series)

live stretch = @study.stretch
pub live chosen_trend = @stretch?.trend(@series)
pub live measured = trend.headline(@series, @stretch)

pub live alternatives = if @measured is some(chosen) {
  comparison.alternatives(@inputs, @choices, @series, chosen)
} else {
  []
}

pub live leeway = if @measured is some(chosen) { overlap_by_overlap(@series, chosen) } else { none }

// Makes a change that Undo can take back.
pub fn change(make_change: pure fn(edit Study)) {
  before = copy @study
  @store.change(it => make_change(edit it))
  if @study != before { @history.record(before) }
}

pub fn replace_study(take next: Study) {
  next.stamp = 1 + Random.below(stamp_count)
  change(it => it = copy next)
}

pub fn choose(next: Choices) { change(it => it.choices = next) }

pub fn use_alternative(row: Alternative) {
  kept = row.stretch_for(@inputs, @stretch)
  change(it => {
    it.choices = row.choices
    it.stretch = kept
  })
}

pub fn undo_change() {
  var restored = copy @study
  if @history.undo(edit restored) { restore(restored) }
}

pub fn redo_change() {
  var restored = copy @study
  if @history.redo(edit restored) { restore(restored) }
}

fn restore(take restored: Study) {
  restored.skip_ids_of(@study)
  @store.set(restored)
}

// The series may follow a link from a revision, though she supplied it for the unticked original.
pub fn as_supplied(followed: Link) -> Link {
  @study.links[@ticked.links.find(followed) else panic("the series only follows her links")]
}

// A pick keeps its position, even if it has passed from an unticked fragment to another.
pub fn position_of(followed: Pick) -> Size {
  @ticked.picks.find(followed) else panic("the series only follows her picks")
}

// The picks name fragments of the study that this tab shows. But `change` edits the one that was
// saved last, and another tab may have replaced that before this one has heard.
pub fn pick_periods(picks: [Pick]) {
  shown = @study.stamp
  change(saved => if not saved.has_replaced(shown) { saved.pick_periods(picks) })
}

pub fn clear_pick(position: Size) {
  pick = copy @study.picks[position]
  change(it => it.clear_pick(position, pick))
}

pub fn name_of(id: Int) -> Text { @study.name_of(id) }

pub fn color_of(id: Int) -> Int { @study.fragment(id)?.color else 1 }
