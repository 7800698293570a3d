// Reads a study's pasted texts, and hands them to the pipeline.
import ./figures { Figures }
import ./paste { read_paste }
import ./series { Family }
import ./strand { Edition }
import ./study { Fragment }

// `figures` is none for a fragment that can't be used, as in a file that was edited by hand.
pub data Source { fragment: Fragment, figures: Figures? }

pub fn Source.name(self) -> Str { @fragment.details.name }

// In order of time, with each original followed by its revisions.
pub fn read_sources(fragments: [Fragment]) -> List<Source> {
  fragments
    .sorted_by(it => it.edition_order())
    .group_by(it => it.family())
    .values()
    .map(read_family)
    .sorted_by(family => family[0].figures?.first.start else 0)
    .flatten()
}

fn read_family(fragments: [Fragment]) -> List<Source> {
  var family =
    fragments.map(it => Source { fragment: it, figures: read_paste(it.details.text).figures })
  interval = family.filter_map(source => source.figures?.interval()).first()
  for edit source in family {
    if source.figures?.interval() != interval { source.figures = none }
  }

  family
}

// The fragments that are in use, from the list that `read_sources` gave.
pub fn families_of(sources: [Source]) -> List<Family> {
  var families = Map<Int, List<Edition>>()
  for position, source in sources {
    if source.fragment.is_used and source.figures is some(figures) {
      edition = Edition { source: source.fragment.id, issued: position, figures }
      families.get_or_insert(source.fragment.family(), []).push(edition)
    }
  }

  families.map((id, editions) => Family { id, editions })
}
