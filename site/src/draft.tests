import ./helpers { at }
import ./paste { read_paste }
import ./sources { read_sources }
import ./study { Study }

fn existing() -> List<Source> {
  var study = Study()
  study.add(Details { name: "Bulletin", text: "2019Q1 100\n2019Q2 101", published: at("2019-08") })
  study.add(Details { name: "Erratum", text: "2019Q2 102", revises: 1 })
  study.add(Details { name: "Survey", text: "2020Q1 100" })
  read_sources(study.fragments)
}

fn verdict(draft: Draft) -> Text {
  _ = draft.details(read_paste(draft.text).figures, existing()) catch objection {
    return objection.message
  }

  "accepted"
}

const revision = Draft { name: "Second erratum", text: "2019Q1 99", revises: 1 }

test "a fragment needs a name of its own, figures, and a date that can be read" {
  expect verdict(revision) == "accepted"
  expect verdict(Draft { ..revision, name: " " }).starts_with("Name the fragment")
  expect verdict(Draft { ..revision, name: "survey " }) == "Another fragment has that name."
  expect verdict(Draft { ..revision, published: "last May" }).starts_with("Write when")
  expect verdict(Draft { ..revision, text: "" }) == "Paste some figures first."
}

test "a revision shares an interval and a period with its original, and comes after it" {
  expect verdict(Draft { ..revision, text: "2019-01 99" }).contains("is quarterly")
  expect verdict(Draft { ..revision, text: "2019Q3 99" }).contains("no period in common")
  expect verdict(Draft { ..revision, published: "Jul 2019" }).contains("published after it")
  expect verdict(Draft { ..revision, published: "Aug 2019" }) == "accepted"
  expect verdict(Draft { ..revision, revises: 2 }).starts_with("Choose again")
}

test "an original can't be edited away from its revision, or become one" {
  original = Draft.of(existing()[0].fragment)
  expect verdict(original) == "accepted"
  expect verdict(Draft { ..original, text: "2019Q1 100" }).contains("no period in common")
  expect original.possible_originals(existing()).is_empty()
}

test "a day of publication isn't accepted and then forgotten" {
  expect verdict(Draft { ..revision, published: "2019-09-28" }).starts_with("Write when")
}
