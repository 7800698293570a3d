import ./helpers { at, pick_of }

fn link(earlier: Int, later: Int, note: Str = "") -> Link {
  Link { earlier, from: at("2001"), later, to: at("2005"), jump: :same_base, note }
}

fn with_revisions() -> Study {
  var study = Study()
  study.add(Details { name: "Original", text: "2001 1" })
  study.add(Details { name: "Second", text: "2001 3", published: at("2003-01"), revises: 1 })
  study.add(Details { name: "First", text: "2001 2", published: at("2002-01"), revises: 1 })
  study.add(Details { name: "Other", text: "2005 1" })
  study.link(link(1, 4))
  study
}

test "a second link between two fragments replaces the first" {
  var study = with_revisions()
  study.link(link(1, 4, note: "again"))
  expect study.links == [link(1, 4, note: "again")]
}

test "a study reads back from its file, unless two fragments have one id" {
  text = json.encode(with_revisions())
  expect json.try_decode<Study>(text) == with_revisions()
  expect json.try_decode<Study>(text.replace(`"id":2`, `"id":1`)) is none
}

// Early and Late share no period, and their original is unticked.
fn separated() -> Study {
  var study = Study()
  study.add(Details { name: "Original", text: "1990 1\n2001 1" })
  study.add(Details { name: "Early", text: "1990 2", revises: 1 })
  study.add(Details { name: "Late", text: "2001 2", revises: 1 })
  study.add(Details { name: "Other", text: "2005 1" })
  study.set_used(1, false)
  study
}

test "editing a revision leaves its links with it" {
  var study = separated()
  study.link(link(2, 3))
  study.update(2, Details { name: "Renamed", text: "1990 2", revises: 1 })
  expect study.links == [link(2, 3)]
}

test "a new pick comes first, and replaces just those that its overlap had" {
  var study = with_revisions()
  study.add(Details { name: "Another", text: "2005 1" })
  study.pick_periods([pick_of(4, 5, ["2005"]), pick_of(1, 4, ["2001"])])
  study.set_used(1, each(true, false))
  edition = each(1, 3)
  study.pick_periods([pick_of(4, edition, ["2002"])])
  expect study.picks == [pick_of(4, edition, ["2002"]), pick_of(4, 5, ["2005"])]
}

test "separated revisions each keep a pick of their own" {
  var study = separated()
  study.pick_periods([pick_of(1, 4, ["1990"])])
  study.pick_periods([pick_of(3, 4, ["2001"])])
  expect study.picks == [pick_of(3, 4, ["2001"]), pick_of(1, 4, ["1990"])]
  expect study.ticked().picks == [pick_of(3, 4, ["2001"]), pick_of(2, 4, ["1990"])]
}

test "picks read back from a file, and a file from before there were any still opens" {
  var study = with_revisions()
  older = json.encode(study).replace(`"picks":[],`, "")
  expect not older.contains("picks") and json.try_decode<Study>(older) == study
  study.pick_periods([Pick { ..pick_of(1, 4, ["2001"]), reason: "A strike" }])
  expect json.try_decode<Study>(json.encode(study)) == study
}

test "clearing a pick leaves another that has come to be just like it" {
  var study = with_revisions()
  study.add(Details { name: "Another", text: "2001 1" })
  study.pick_periods([pick_of(1, 4, ["2001"]), pick_of(5, 4, ["2001"])])
  study.update(5, Details { name: "Another", text: "2001 1", revises: 1 })
  study.remove(5)
  expect study.picks == [pick_of(1, 4, ["2001"]), pick_of(1, 4, ["2001"])]
  study.clear_pick(1, pick_of(1, 4, ["2001"]))
  expect study.picks == [pick_of(1, 4, ["2001"])]
}

test "a saved link whose fragments have gone doesn't join the next ones to be pasted" {
  var study = Study { links: [link(1, 2)], next_id: 1 }
  study.add(Details { name: "Old", text: "2008 100" })
  study.add(Details { name: "New", text: "2012 100" })
  expect study.links.is_empty()
}
