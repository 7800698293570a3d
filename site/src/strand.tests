import ./helpers { at, figures_of }

fn revised(vintage: Vintage) -> Strand {
  Strand(
    1,
    [
      Edition { source: 2, issued: 20, figures: figures_of("2019-02 12, 2019-03 13, 2019-04 14") },
      Edition { source: 3, issued: 30, figures: figures_of("2019-03 23") },
      Edition { source: 1, issued: 10, figures: figures_of("2019-01 1, 2019-02 12, 2019-03 3") },
    ],
    vintage,
  )
}

fn sources(strand: Strand) -> List<Int> {
  at("2019").months().filter_map(month => strand.reading_at(month)?.source)
}

test "each period comes from its latest edition, or from its first" {
  expect sources(revised(:latest)) == [1, 2, 3, 2]
  expect sources(revised(:first)) == [1, 1, 1, 2]
}

test "a strand spans all of its editions" {
  expect (revised(:latest).first, revised(:latest).last) == (at("2019-01"), at("2019-04"))
}

test "a revision of one month changes its quarter, and an incomplete quarter has no total" {
  expect revised(:latest).total_in(at("2019Q1")) == 36_000_000
  expect revised(:first).total_in(at("2019Q1")) == 16_000_000
  expect revised(:latest).total_in(at("2019Q2")) is none
}

test "only figures that differ count as revised" {
  found = revised(:latest).revisions()
  expect found.map(it => (it.period.code(), it.kept.source, it.set_aside.source))
    == [("2019-03", 3, 2), ("2019-03", 3, 1)]
}
