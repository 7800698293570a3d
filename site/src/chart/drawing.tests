import ../helpers { figures_of, inputs_of }
import ../series { Choices, Inputs, build }

// In these, the values drawn run from 100 to 400. So with the margins, 400 is at a height of 6.14,
// 200 is at 50 and 100 is at 93.86.
fn drawn(inputs: Inputs, as_published: Bool = false) -> Drawing {
  draw(build(inputs, Choices { is_real: true }), as_published) else panic("it has points")
}

test "the output changes color at a seam, and fragments are drawn where they're scaled to" {
  drawing = drawn(inputs_of(["2010 200, 2011 400", "2011 100, 2012 200, 2013 100"]))
  expect drawing.segments == [
    Line { source: 1, path: "M12.50 93.86h0" },
    Line { source: 2, path: "M12.50 93.86h0L37.50 50.00L62.50 6.14L87.50 50.00" },
  ]
  expect drawing.fragments[0].path == "M12.50 93.86h0L37.50 50.00"
}

test "as published, each fragment is on its own base" {
  drawing =
    drawn(inputs_of(["2010 200, 2011 400", "2011 100, 2012 200, 2013 100"]), as_published: true)
  expect drawing.fragments.map(line => line.path)
    == ["M12.50 50.00h0L37.50 6.14", "M37.50 93.86h0L62.50 50.00L87.50 93.86"]
}

test "no line crosses a break or a hole" {
  drawing = drawn(inputs_of(["2010 7", "2011 1, 2013 4"]))
  expect drawing.segments.map(line => line.path)
    == ["M12.50 93.86h0", "M37.50 93.86h0", "M87.50 6.14h0"]
}

test "after inflation, the output is the real line, with the nominal one beside it" {
  drawing = drawn(Inputs { ..inputs_of(["2010 1, 2011 4"]), prices: figures_of("2010 1, 2011 2") })
  expect drawing.segments.map(line => line.path) == ["M25.00 93.86h0L75.00 50.00"]
  expect drawing.nominal == "M25.00 93.86h0L75.00 6.14"
}
