// These share the studies that study.tests makes.
import ./helpers { pick_of }

test "when an original is removed, its first revision takes its place and its link" {
  var study = with_revisions()
  study.remove(1)
  expect study.fragments.map(it => it.details.revises) == [some(3), none, none]
  expect study.links == [link(3, 4)]
}

test "when an original's revisions part ways, its link goes with the one that has its period" {
  var study = Study()
  study.add(Details { name: "Original", text: "1990 1\n2001 1" })
  study.add(Details { name: "Early", text: "1990 2", revises: 1 })
  study.add(Details { name: "Late", text: "2001 2", revises: 1 })
  study.add(Details { name: "Other", text: "2005 1" })
  study.link(link(1, 4))
  study.remove(1)
  expect study.links == [link(3, 4)]
}

test "a fragment's links go with it, and its color is used again, but not its id" {
  var study = with_revisions()
  study.remove(4)
  expect study.links.is_empty()
  expect study.add(Details { name: "New", text: "" }) == 5 and study.fragment(5)?.color == 4
}

test "a revision's link passes to its original if that's ticked, and otherwise goes with it" {
  var study = separated()
  study.link(link(3, 4))
  is_ticked = each(true, false)
  study.set_used(1, is_ticked)
  study.remove(3)
  expect study.links == if is_ticked { [link(1, 4)] } else { [] }
}

test "a link between two revisions passes to a third that shares a period, but not to the original" {
  var study = separated()
  study.add(Details { name: "Later still", text: "2001 3", revises: 1 })
  study.link(link(2, 3))
  study.set_used(1, each(true, false))
  study.remove(3)
  expect study.links == [link(2, 5)]
  study.remove(5)
  expect study.links.is_empty()
}

test "a pick goes where a link at its earliest period would, or else goes with its fragment" {
  var study = separated()
  study.set_used(1, true)
  study.pick_periods([pick_of(4, 1, ["2003", "2001"])])
  study.remove(1)
  expect study.picks == [pick_of(4, 3, ["2003", "2001"])]
  study.remove(3)
  expect study.picks.is_empty()
}
