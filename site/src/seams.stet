// A seam is any place where one month's figure comes from a different source than the last one's.
import ./joining { Joining }
import ./joins { Join }
import ./period { Period }
import ./point { Part }
import ./series { Series }

pub type Kind =
  | revision
  | joined(Join)
  // The two strands are on one scale, but only by way of others.
  | indirect
  | apart

// `before` and `after` are the months on either side.
pub data Seam { key number: Int, before: Part, after: Part, kind: Kind }

fn changes_hands(before: Part, after: Part) -> Bool {
  before.strand != after.strand or before.reading.source != after.reading.source
}

// The seams in order of time, numbered from 1.
pub fn seams_of(series: Series) -> List<Seam> {
  seams_among(series.points.flat_map(point => point.parts), series.joining)
}

fn seams_among(parts: [Part], joining: Joining) -> List<Seam> {
  claim every at in 1..parts.size {
    if parts[at - 1].reading.source != parts[at].reading.source {
      any seam in result { seam.before == parts[at - 1] and seam.after == parts[at] }
    }
  }

  var seams = List<Seam>()
  for at in 1..parts.size {
    (before, after) = (parts[at - 1], parts[at])
    if changes_hands(before, after) {
      seams.push(Seam {
        number: seams.size + 1,
        before,
        after,
        kind: kind_of(before.strand, after.strand, joining),
      })
    }
  }

  seams
}

fn kind_of(a: Size, b: Size, joining: Joining) -> Kind {
  if a == b { return :revision }
  if joining.pieces[a] != joining.pieces[b] { return :apart }
  join = joining.joins.first_where(join => join.connects(a, b)) else return :indirect
  :joined(join)
}

// The joins that scale a strand, but whose two strands never meet in the output.
pub fn joins_without_seams(series: Series, seams: [Seam]) -> List<Join> {
  series.joining.joins.filter(
    join => not seams.any(seam => join.connects(seam.before.strand, seam.after.strand))
  )
}

// The period of its own fragment that a part's figure was published for.
pub fn published_period(series: Series, part: Part) -> Period {
  Period.containing(part.month, series.strands[part.strand].interval())
}
