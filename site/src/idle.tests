import ./helpers { inputs_of, pick_of }
import ./series { Choices, Inputs, build }

test "of two picks that have come to be at one overlap, the older is idle, even if it's the same" {
  picks = [pick_of(1, 2, ["2010"]), each(pick_of(2, 1, ["2011"]), pick_of(1, 2, ["2010"]))]
  series = build(Inputs { ..inputs_of(["2010 1, 2011 1", "2010 2, 2011 3"]), picks }, Choices {})
  expect idle_picks(series, picks) == [Idle { position: 1, cause: :superseded }]
}
