import ./helpers { figures_of, inputs_of }
import ./series { Choices, Inputs, build }
import ./strand { Edition }

fn described(inputs: Inputs, choices: Choices = Choices {}) -> List<Text> {
  built = build(inputs, choices)
  seams_of(built).map(seam => {
    kind = match seam.kind {
      :revision => "revision"
      :joined(_) => "joined"
      :indirect => "indirect"
      :apart => "apart"
    }

    "{published_period(built, seam.after).code()} {seam.before.reading.source}>{seam.after.reading.source} {kind}"
  })
}

test "breaks, overlaps and revisions are all seams" {
  var inputs = inputs_of(["2001 1", "2009 1, 2010 1", "2010 1, 2011 1, 2012 1"])
  inputs.families[2].editions.push(Edition { source: 9, issued: 1, figures: figures_of("2011 2") })
  expect described(inputs)
    == ["2009 1>2 apart", "2010 2>3 joined", "2011 3>9 revision", "2012 9>3 revision"]
  expect described(inputs, Choices { keep: :earlier, vintage: :first })
    == ["2009 1>2 apart", "2011 2>3 joined"]
}

test "a seam inside a quarter is one seam, at its month" {
  expect described(inputs_of(["2019-01 1, 2019-02 1", "2019-02 1, 2019-03 1"]))
    == ["2019-02 1>2 joined"]
}

test "a fragment that only connects two others leaves its joins without seams" {
  inputs = inputs_of(["2009 1, 2010 1", "2010 1, 2011 1", "2010 1, 2011 1, 2012 1"])
  expect described(inputs) == ["2010 1>3 indirect"]
  built = build(inputs, Choices {})
  expect joins_without_seams(built, seams_of(built)).size == 2
}
