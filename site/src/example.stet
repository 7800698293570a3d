// The study that a first visit opens. Its figures are invented, and are pasted in several styles.
import ./period { Period }
import ./study { Details, Inflation, Study }

const inquiry: Str = embed "example/inquiry.txt"
const bulletin: Str = embed "example/bulletin.txt"
const producer_2010: Str = embed "example/producer_2010.txt"
const producer_2010_revised: Str = embed "example/producer_2010_revised.txt"
const survey: Str = embed "example/survey.txt"
const producer_2021: Str = embed "example/producer_2021.txt"
const consumer_prices: Str = embed "example/consumer_prices.txt"

pub fn example_study() -> Study {
  var study = Study()
  study.title = "Ready-mixed concrete (an invented example)"
  study.inflation = Inflation { name: "Consumer prices", text: consumer_prices }
  study.add(report("Inquiry annex", inquiry, 2004, 6))
  study.add(report("Ministry bulletin", bulletin, 2012, 3))
  original = study.add(report("Producer prices 2010", producer_2010, 2018, 1))
  study.add(Details {
    ..report("Late-returns revision", producer_2010_revised, 2018, 9),
    revises: original,
  })

  study.add(report("Builders’ survey", survey, 2022, 2))
  study.add(report("Producer prices 2021", producer_2021, 2025, 3))
  study
}

fn report(name: Str, text: Str, year: Int, month: Int) -> Details {
  Details { name, text, published: Period.in_year(year, :month, month) }
}
