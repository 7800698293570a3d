// An unticked fragment is evidence of nothing. These try that on random studies, whose revisions
// are short enough that many of them share no period.
import random { Rng }
import ./link { Link, Jump }
import ./comparison
import ./helpers { at, inputs_for }
import ./leeway { overlap_by_overlap }
import ./pick { Pick }
import ./report
import ./series { Choices, build }
import ./study { Details, Fragment, Study }
import ./trend

fn paste_years(edit rng: Rng, edit study: Study, first: Int, count: Int, revises: Int?) -> Int {
  text = List.filled_by(count, year => { "{first + year} {50 + rng.below(100)}" }).join("\n")
  id = study.add(Details { name: "Report {study.fragments.size + 1}", text, revises })
  study.set_used(id, rng.chance(if revises is none { 0.4 } else { 0.8 }))
  id
}

fn draw_study(edit rng: Rng) -> Study {
  var study = Study()
  for _ in 0..1 + rng.below(3) {
    first = 2000 + rng.below(20)
    original = paste_years(edit rng, edit study, first, 6, none)
    for _ in 0..rng.below(5) {
      _ = paste_years(edit rng, edit study, first + rng.below(6), 1 + rng.below(3), original)
    }
  }

  study
}

fn years_of(fragment: Fragment) -> List<Int> {
  fragment.details.text.lines().filter_map(line => line.cut(' ').0.to_int())
}

// The years that a chain of ticked fragments connects to this one.
fn reached_from(year: Int, study: Study) -> Set<Int> {
  var reached = Set.of([year])
  for _ in study.fragments {
    for fragment in study.fragments {
      if fragment.is_used and years_of(fragment).any(it => reached.has(it)) {
        for it in years_of(fragment) { reached.add(it) }
      }
    }
  }

  reached
}

test "with no links, two years are on one scale just if ticked fragments connect them" (seed: u32) {
  var rng = random.new(seed)
  study = draw_study(edit rng)
  points = build(inputs_for(study), Choices {}).points
  for a in points {
    reached = reached_from(a.period.year(), study)
    for b in points { expect (a.piece == b.piece) == reached.has(b.period.year()) }
  }
}

fn draw_link(edit rng: Rng, fragments: [Fragment]) -> Link {
  (a, b) = (fragments[rng.below(fragments.size)], fragments[rng.below(fragments.size)])
  Link {
    earlier: a.id,
    from: at("{years_of(a)[rng.below(years_of(a).size)]}"),
    later: b.id,
    to: at("{years_of(b)[rng.below(years_of(b).size)]}"),
    jump: [Jump.same_base, :factor(0.61), :change(4.5)][rng.below(3)],
    note: "",
  }
}

fn draw_pick(edit rng: Rng, fragments: [Fragment]) -> Pick {
  link = draw_link(edit rng, fragments)
  Pick { one: link.earlier, other: link.later, periods: [link.from, link.to] }
}

// The series, the seams and the comparison, as she would read them.
fn results_of(study: Study) -> List<Text> {
  inputs = inputs_for(study)
  series = build(inputs, Choices {})
  measured = trend.headline(series, none)
  rows = measured.map(it => comparison.alternatives(inputs, Choices {}, series, it)) else []
  leeway = if measured is some(it) { overlap_by_overlap(series, it) } else { none }
  [
    report.series_csv(series, study),
    report.as_text("", report.method_note(series, study, measured, rows, leeway)),
  ] + rows.map(row => row.trend.growth.to_fixed(9))
}

test "unticking gives what removing the revisions and then the originals does" (seed: u32) {
  set_time_limit(120s)
  var rng = random.new(seed), study = draw_study(edit rng)
  for _ in 0..rng.below(5) { study.link(draw_link(edit rng, study.fragments)) }
  for _ in 0..rng.below(8) { study.pick_periods([draw_pick(edit rng, study.fragments)]) }

  var removed = copy study
  for is_revision in [true, false] {
    for it in study.fragments.reversed() {
      if not it.is_used and (it.details.revises is not none) == is_revision {
        removed.remove(it.id)
      }
    }
  }

  expect results_of(study) == results_of(removed)
}
