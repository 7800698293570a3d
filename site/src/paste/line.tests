import ./cells { split_line }

fn kind_of(text: Str) -> Text {
  line = Line { number: 1, text, cells: split_line(text) }
  match line.kind() {
    :headings(columns) => "headings {columns.map(it => it.heading).join(" ")}"
    :unclear_headings => "unclear headings"
    :row(period) => "row for {period.label()}"
    :row_without_period => "row without period"
    :other_headings => "other headings"
    :text => "text"
  }
}

test kind_of {
  "Year Q1 Q2"           => "headings Q1 Q2"
  "Q3 Q4 Average"        => "headings Q3 Q4 Average"
  "Revised May"          => "headings May"
  "2012=100 Q1 Q2 Q3 Q4" => "headings Q1 Q2 Q3 Q4"
  "Year\tQ4 index"       => "unclear headings"
  "2019 Q1 101.4"        => "row for 2019 Q1"
  "2019,Q1,101.4"        => "row for 2019"
  "Mar-19 103"           => "row without period"
  "Q1 Q2 101"            => "row without period"
  "Year North South"     => "other headings"
  "Calendar year Q4 Q3"  => "other headings"
  "March bulletin"       => "text"
  "2015 = 100"           => "text"
  "# 1 2 3"              => "text"
}
