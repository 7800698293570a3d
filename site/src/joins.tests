import ./helpers { at, strand_of }

fn factors(strands: [Strand], links: [Link] = [], method: Method = :whole) -> List<Text> {
  candidates(strands, links, method).map(it => "{it.earlier}>{it.later} {it.factor.to_fixed(4)}")
}

test "each method makes the strands agree on its own part of the overlap" {
  strands = [strand_of(1, "2009 1, 2010 200, 2011 300"), strand_of(2, "2010 100, 2011 120, 2012 1")]
  expect factors(strands, method: :whole) == ["0>1 0.4400"]
  expect factors(strands, method: :first) == ["0>1 0.5000"]
  expect factors(strands, method: :last) == ["0>1 0.4000"]
  expect overlap.spread(shared_periods(strands[0], strands[1])).is_near(0.25, 1e-12)
}

test "one shared month joins two monthly strands" {
  strands = [strand_of(1, "2010-10 1, 2010-11 1, 2010-12 125"), strand_of(2, "2010-12 100")]
  expect factors(strands) == ["0>1 0.8000"]
}

test "months are joined to quarters through whole quarters only" {
  quarters = strand_of(1, "2010Q1 999, 2010Q2 200")
  expect factors([quarters, strand_of(2, "2010-03 5, 2010-04 90, 2010-05 100, 2010-06 110")])
    == ["0>1 0.5000"]
  expect factors([quarters, strand_of(2, "2010-05 100, 2010-06 110, 2010-07 120")]).is_empty()
}

test "strands that only touch have no join" {
  expect factors([strand_of(1, "2010Q4 100"), strand_of(2, "2011Q1 100")]).is_empty()
}

test "an overlap with the next strand comes before one with a strand further on" {
  strands = [strand_of(1, "2010 1"), strand_of(2, "2010 2"), strand_of(3, "2010 8")]
  expect factors(strands) == ["0>1 2.0000", "1>2 4.0000", "0>2 8.0000"]
}

fn across(jump: link.Jump, from: Str = "2010") -> List<Text> {
  strands = [strand_of(7, "2009 150, 2010 160"), strand_of(9, "2013 100")]
  factors(strands, [Link { earlier: 7, from: at(from), later: 9, to: at("2013"), jump, note: "" }])
}

test "a supplied link is a shared base, a factor or a change across the gap" {
  expect across(:same_base) == ["0>1 1.0000"]
  expect across(:factor(0.61)) == ["0>1 0.6100"]
  expect across(:change(25)) == ["0>1 0.5000"]
  expect across(:change(-50)) == ["0>1 1.2500"]
}

test "a change from a period that has no figure isn't used" {
  expect across(:change(25), from: "2011").is_empty()
  expect across(:change(25), from: "2010Q1").is_empty()
}
