// The picks that do nothing as the study stands, and why.
import ./overlap { shared_periods }
import ./pick { Pick }
import ./series { Series }

pub type Cause =
  // The fragment with this id is unticked or unreadable, and no other stands in for it.
  | left_out(Int)
  | one_fragment
  | none_shared
  // A more recent pick is at the same overlap.
  | superseded
  | joined_already

// `position` is among the picks.
pub data Idle { key position: Size, cause: Cause }

// `picks` are those that the series was built with.
pub fn idle_picks(series: Series, picks: [Pick]) -> List<Idle> {
  followed = series.joining.joins.filter_map(join => join.pick())
  var found = List<Idle>()
  for position, pick in picks {
    if followed.has(pick) and picks.find(pick) == position { continue }
    found.push(Idle { position, cause: cause_of(pick, series) })
  }

  found
}

fn cause_of(pick: Pick, series: Series) -> Cause {
  strands = series.strands
  (earlier, later) = pick.ends(strands) else return :left_out(
    if strands.any(it => it.includes(pick.one)) { pick.other } else { pick.one }
  )

  if earlier == later { return :one_fragment }
  if pick.factor(shared_periods(strands[earlier], strands[later])) is none { return :none_shared }
  if series.joining.joins.any(join => join.connects(earlier, later)) {
    :superseded
  } else {
    :joined_already
  }
}
