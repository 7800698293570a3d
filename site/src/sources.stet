// Reads a study's pasted texts, and hands them to the pipeline.
import ./figures { Figures }
import ./strand { Edition, Family }
import ./study { Fragment }

// `figures` is none for a fragment that can't be used, as in a file that was edited by hand.
pub data Source { fragment: Fragment, figures: Figures? }

pub fn Source.name(self) -> Str { @fragment.details.name }

// In order of time, with each original followed by its revisions.
pub fn read_sources(fragments: [Fragment]) -> List<Source> {
  fragments
    .sorted_by(it => it.edition_order())
    .group_by(it => it.family_id())
    .values()
    .map(read_family)
    .sorted_by(family => family[0].figures?.first.start else 0)
    .flatten()
}

// A revision is only usable beside an original that it fits.
fn read_family(fragments: [Fragment]) -> List<Source> {
  original = fragments.first_where(it => it.details.revises is none)?.figures()
  fragments.map(fragment => {
    figures = fragment.figures()
    fits = figures is some(own) and original is some(theirs) and own.could_revise(theirs)
    Source { fragment, figures: if fits { figures } else { none } }
  })
}

// An original is older than its revisions, which go by date. One with no date is the newest.
spec fn is_older(a: Fragment, b: Fragment) -> Bool {
  if (a.details.revises is none) != (b.details.revises is none) { return a.details.revises is none }
  a.details.published is some(date)
    and (b.details.published is none or date.start < (b.details.published?.start else 0))
}

spec fn Source.edition(self, sources: [Source]) -> Edition? {
  Edition { source: @fragment.id, issued: rank_of(@fragment, sources), figures: try @figures }
}

// `sources` are what `read_sources` gave for the fragments of `Study.ticked`.
pub fn families_of(sources: [Source]) -> List<Family> {
  // Each fragment that's readable is an edition in its original's family, and no other is.
  claim every source in sources {
    if source.edition(sources) is some(edition) {
      any family in result {
        family.id == source.fragment.family_id() and family.editions.has(edition)
      }
    }
  }

  claim every family in result {
    every edition in family.editions {
      any source in sources {
        family.id == source.fragment.family_id() and source.edition(sources) == edition
      }
    }
  }

  claim every later in 0..result.size {
    every earlier in 0..later { result[earlier].id != result[later].id }
  }

  var families = List<Family>()
  for source in sources {
    figures = source.figures else continue
    id = source.fragment.family_id()
    edition = Edition {
      source: source.fragment.id,
      issued: rank_of(source.fragment, sources),
      figures,
    }

    if families.find_where(family => family.id == id) is some(at) {
      families[at].editions.push(edition)
    } else {
      families.push(Family { id, editions: [edition] })
    }
  }

  families
}

fn rank_of(fragment: Fragment, sources: [Source]) -> Int {
  sources.count(other => other.fragment.edition_order() < fragment.edition_order())
}

// So the latest edition is the one with the latest date, in whatever order they were pasted.
pub proof fn editions_go_by_date(sources: [Source], older: Source, newer: Source) {
  require sources.has(older) and is_older(older.fragment, newer.fragment)
  claim rank_of(older.fragment, sources) < rank_of(newer.fragment, sources)
}
