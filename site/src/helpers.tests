// Shorthand for tests, in which figures are written as in "2019Q1 100, 2019Q2 101.5".
import ./figures { Figures }
import ./paste { read_paste }
import ./period { Period }
import ./period_text { read_period }
import ./pick { Pick }
import ./series { Inputs }
import ./sources { families_of, read_sources }
import ./strand { Edition, Family, Strand }
import ./study { Study }

pub fn at(text: Str) -> Period { read_period(text) else panic("{text} isn't a period") }

pub fn figures_of(text: Str) -> Figures {
  read_paste(text.replace(", ", "\n")).figures else panic("{text} doesn't read")
}

pub fn pick_of(one: Int, other: Int, periods: [Str]) -> Pick {
  Pick { one, other, periods: periods.map(at) }
}

// A strand with no revisions, whose one source has the strand's id.
pub fn strand_of(id: Int, text: Str) -> Strand {
  Strand(id, [Edition { source: id, issued: 0, figures: figures_of(text) }], :latest)
}

// Fragments with no revisions, whose ids count from 1.
pub fn inputs_of(texts: [Str]) -> Inputs {
  Inputs {
    families: List.filled_by(texts.size, index => Family {
      id: index + 1,
      editions: [Edition { source: index + 1, issued: 0, figures: figures_of(texts[index]) }],
    }),
  }
}

// What workspace.stet hands to `build`, apart from inflation.
pub fn inputs_for(study: Study) -> Inputs {
  ticked = study.ticked()
  Inputs {
    families: families_of(read_sources(ticked.fragments)),
    links: ticked.links,
    picks: ticked.picks,
  }
}
