import ./helpers { at }
import ./paste { read_paste }
import ./sources { families_of, read_sources }
import ./strand { Strand }
import ./study { Study }

fn existing() -> List<Source> {
  var study = Study()
  study.add(Details { name: "Bulletin", text: "2019Q1 100\n2019Q2 101", published: at("2019-08") })
  study.add(Details { name: "Erratum", text: "2019Q2 102", revises: 1 })
  study.add(Details { name: "Survey", text: "2020Q1 100" })
  read_sources(study.fragments)
}

fn verdict(draft: Draft) -> Text {
  _ = draft.details(read_paste(draft.text).figures, existing()) catch objection {
    return objection.message
  }

  "accepted"
}

const revision = Draft { name: "Second erratum", text: "2019Q1 99", revises: 1 }

test "a fragment needs a name of its own, figures, and a date that can be read" {
  expect verdict(revision) == "accepted"
  expect verdict(Draft { ..revision, name: " " }).starts_with("Name the fragment")
  expect verdict(Draft { ..revision, name: "survey " }) == "Another fragment has that name."
  expect verdict(Draft { ..revision, published: "last May" }).starts_with("Write when")
  expect verdict(Draft { ..revision, text: "" }) == "Paste some figures first."
}

test "a revision shares an interval and a period with its original, and comes after it" {
  expect verdict(Draft { ..revision, text: "2019-01 99" }).contains("is quarterly")
  expect verdict(Draft { ..revision, text: "2019Q3 99" }).contains("no period in common")
  expect verdict(Draft { ..revision, published: "Jul 2019" }).contains("published after it")
  expect verdict(Draft { ..revision, published: "Aug 2019" }) == "accepted"
  expect verdict(Draft { ..revision, revises: 2 }).starts_with("Choose again")
}

test "an original can't be edited away from its revision, or become one" {
  original = Draft.of(existing()[0].fragment)
  expect verdict(original) == "accepted"
  expect verdict(Draft { ..original, text: "2019Q1 100" }).contains("no period in common")
  expect original.possible_originals(existing()).is_empty()
}

test "a day of publication isn't accepted and then forgotten" {
  expect verdict(Draft { ..revision, published: "2019-09-28" }).starts_with("Write when")
}

// Each of these is wholly before the next.
const dates_in_order: List<Text> = [
  "2019", "2020 Q1", "2020-04-05", "2020-04-28", "May 2020", "2020-06", "2020-07-01", "2021",
]

test "of two revisions whose dates are accepted, the later stands, whichever was pasted first" {
  var study = Study()
  study.add(Details { name: "Original", text: "2018 100" })
  pasted = [each(0..dates_in_order.size), each(0..dates_in_order.size)]
  for order, date in pasted {
    draft = Draft {
      name: "Revision {order}",
      published: dates_in_order[date],
      revises: 1,
      text: "2018 {101 + date}",
    }

    figures = read_paste(draft.text).figures
    study.add(draft.details(figures, read_sources(study.fragments)) catch _ { return })
  }

  editions = families_of(read_sources(study.fragments))[0].editions
  expect Strand(1, editions, :latest).reading_at(at("2018").start)?.level
    == (101 + max(pasted[0], pasted[1])) * 1_000_000
}
