import random
import ./helpers { at, inputs_for }
import ./series
import ./strand { Strand }
import ./study { Details, Study }

fn pasted() -> Study {
  var study = Study()
  study.add(Details { name: "Recent", text: "2010 1" })
  study.add(Details { name: "Old", text: "2001 1" })
  study.add(Details { name: "Undated", text: "2001 4", revises: 2 })
  study.add(Details { name: "Second", text: "2001 3", published: at("2003-01"), revises: 2 })
  study.add(Details { name: "First", text: "2001 2", published: at("2002-01"), revises: 2 })
  study
}

fn editions(study: Study) -> List<List<Int>> {
  inputs_for(study).families.map(family => family.editions.map(it => it.source))
}

test "sources are in order of time, and revisions in order of publication" {
  expect read_sources(pasted().fragments).map(it => Text(it.name()))
    == ["Old", "First", "Second", "Undated", "Recent"]
}

test "the edition that stands goes by its date, and not by when it was pasted" {
  editions = families_of(read_sources(pasted().fragments))[0].editions
  expect Strand(2, editions, :latest).reading_at(at("2001").start)?.source == 3
  expect Strand(2, editions, :first).reading_at(at("2001").start)?.source == 2
}

test "of two that end together, the later is the one that starts later, whatever their dates" {
  var study = Study()
  study.add(Details { name: "Short", text: "2002 1", published: at("2003") })
  study.add(Details { name: "Long", text: "2001 1\n2002 1", published: at("2010") })
  strands = series.strands_in_order(families_of(read_sources(study.fragments)), :latest)
  expect strands.map(it => it.id) == [2, 1]
}

test "a fragment is left out if it's unticked, unreadable, or not of its original's interval" {
  var study = pasted()
  expect editions(study) == [[2, 5, 4, 3], [1]]
  study.update(3, Details { name: "Undated", text: "2001Q1 4", revises: 2 })
  study.update(4, Details { name: "Second", text: "2001 x", revises: 2 })
  expect editions(study) == [[2, 5], [1]]

  // An unticked original no longer says what interval its revisions need.
  study.set_used(2, false)
  expect editions(study) == [[5], [3], [1]]
}

test "revisions that share no period part ways when their original is removed" {
  var study = Study()
  study.add(Details { name: "Original", text: "2010 100\n2013 120" })
  study.add(Details { name: "Early", text: "2010 101", revises: 1 })
  study.add(Details { name: "Late", text: "2013 121", revises: 1 })
  study.remove(1)
  expect editions(study) == [[2], [3]]
}

test "an opened file's revision is left out if it shares no period with its original" {
  var study = Study()
  study.add(Details { name: "Original", text: "2001 100" })
  study.add(Details { name: "Unrelated", text: "2010 150", revises: 1 })
  expect editions(study) == [[1]]
}

fn years_of(edition: Edition) -> List<Int> { edition.figures.periods().map(it => it.year()) }

test "whatever a file says and whatever is removed, each revision in use meets its original" (
  seed: u32,
) {
  var rng = random.new(seed), study = Study()
  for id in 1..=6 {
    (first, count) = (2000 + rng.below(6), 1 + rng.below(5))
    study.add(Details {
      name: "Report {id}",
      text: List.filled_by(count, at => "{first + at} 100").join("\n"),
      revises: if id == 1 or rng.chance(0.2) { none } else { [1, 1, 1, 2, 99][rng.below(5)] },
    })
  }

  for _ in 0..4 {
    for family in families_of(read_sources(study.fragments)) {
      original = years_of(family.editions[0])
      expect family.editions.all(it => years_of(it).any(year => original.has(year)))
    }

    // Removing one fragment puts no other out of use.
    (before, id) = (editions(study).flatten(), 1 + rng.below(3))
    study.remove(id)
    expect before.all(it => it == id or editions(study).flatten().has(it))
  }
}
