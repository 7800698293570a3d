// A fragment and its revisions are the editions of one family. They share a base, so they're scaled
// as one, and the only question is whose figure stands for each period. A strand is a family with
// that settled, by the analyst's vintage. Both have the id of the original fragment.
import ./figures { Figures, Level }
import ./period { Interval, Month, Period, is_same_period }

pub table Vintage | label: Str {
  latest          | "Latest revision"
  first           | "First published"
}

// `source` is a fragment's id. `issued` puts editions in order, and is higher for a later one.
pub data Edition { source: Int, issued: Int, figures: Figures }

pub fn are_of_one_interval(editions: [Edition]) -> Bool {
  editions.size > 0 and editions.all(it => it.figures.interval() == editions[0].figures.interval())
}

pub data Family { id: Int, editions: List<Edition> } where are_of_one_interval(editions)

pub data Reading { source: Int, level: Level }

// The edition to prefer comes first.
pub type Strand {
  pub readonly id: Int,
  pub readonly first: Period,
  pub readonly last: Period,
  pub readonly editions: List<Edition>,
}
  claim every edition in @editions {
    @first.start <= edition.figures.first.start and edition.figures.last.end() <= @last.end()
  }
  claim every edition in @editions { edition.figures.interval() == @first.interval }
  claim any edition in @editions { edition.figures.first == @first }
  claim any edition in @editions { edition.figures.last == @last }

// Whether an edition published this figure, and none that she'd rather have has one for the month.
pub spec fn is_chosen(reading: Reading, month: Int, editions: [Edition], vintage: Vintage) -> Bool {
  any edition in editions {
    edition.source == reading.source
      and edition.figures.level_at(month) == some(reading.level)
      and every other in editions {
        other.figures.level_at(month) is none or match vintage {
          :latest => other.issued <= edition.issued
          :first => other.issued >= edition.issued
        }
      }
  }
}

// Whether the strand has each month that any of its editions has, from the one that she chose.
pub spec fn Strand.follows(self, vintage: Vintage) -> Bool {
  every month: Int {
    if @reading_at(month) is some(reading) {
      is_chosen(reading, month, @editions, vintage)
    } else {
      every edition in @editions { edition.figures.level_at(month) is none }
    }
  }
}

pub fn Strand.new(id: Int, editions: [Edition], vintage: Vintage) -> Strand {
  require are_of_one_interval(editions)
  claim result.id == id and is_permutation(result.editions, editions)
  claim result.follows(vintage)
  claim every j in 0..editions.size {
    every i in 0..j {
      match vintage {
        :latest => result.editions[i].issued >= result.editions[j].issued
        :first => result.editions[i].issued <= result.editions[j].issued
      }
    }
  }

  var ordered = editions.sorted_by(edition => edition.issued)
  if vintage == :latest { ordered.reverse() }

  var first = editions[0].figures.first, last = editions[0].figures.last
  for edition in editions {
    if edition.figures.first.start < first.start { first = edition.figures.first }
    if edition.figures.last.end() > last.end() { last = edition.figures.last }
  }

  Strand { id, first, last, editions: ordered }
}

pub fn Strand.interval(self) -> Interval { @first.interval }

pub fn Strand.includes(self, fragment: Int) -> Bool { @editions.any(it => it.source == fragment) }

// The figure that stands for a month, from the best edition that has one.
pub fn Strand.reading_at(self, month: Int) -> Reading? {
  claim (result is none) == every edition in @editions { edition.figures.level_at(month) is none }
  claim if result is some(reading) {
    any i in 0..@editions.size {
      @editions[i].source == reading.source
        and @editions[i].figures.level_at(month) == some(reading.level)
        and every better in @editions[..i] { better.figures.level_at(month) is none }
    }
  }

  for edition in @editions {
    if edition.figures.level_at(month) is some(level) {
      return Reading { source: edition.source, level }
    }
  }

  none
}

// A quarter's or a year's figure stands for all of its months alike.
pub proof fn reads_alike(strand: Strand, a: Int, b: Int) {
  require strand.has(a) and is_same_period(a, b, strand.interval())
  claim strand.reading_at(b) == strand.reading_at(a)

  prove every edition in strand.editions {
    edition.figures.level_at(a) == edition.figures.level_at(b)
  } by {
    cases strand.interval()
  }
}

pub fn Strand.has(self, month: Int) -> Bool { @reading_at(month) is not none }

// The sum over a period's months, or none unless every one of them has a figure.
pub fn Strand.total_in(self, within: Period) -> Int? {
  claim (result is not none) == every month in within.start..within.end() { @has(month) }
  claim if result is some(total) {
    total == range_list(within.start, within.end()).sum(month => @reading_at(month)?.level else 0)
  }

  claim if result is some(total) { 0 < total <= 12_000_000_000 * figures.level_unit }

  var total = 0
  for month in within.start..within.end() { total += (try @reading_at(month)).level }
  total
}

// One period for which two editions disagree.
pub data Revision { period: Period, kept: Reading, set_aside: Reading }

pub fn Strand.revisions(self) -> List<Revision> {
  var found = List<Revision>()
  if @editions.size == 1 { return found }
  for it in period.covering(@first.start, @last.start, @interval()) {
    kept = @reading_at(it.start) else continue
    for edition in @editions {
      if edition.figures.level_at(it.start) is some(level) and level != kept.level {
        found.push(Revision {
          period: it,
          kept,
          set_aside: Reading { source: edition.source, level },
        })
      }
    }
  }

  found
}
