// What one pasted line is, as far as that can be told without the lines around it.
import ../period { Period }
import ../period_text { Season, read_period, read_season }
import ./cells { read_cell }

// `number` counts from 1, and at least one of `cells` isn't empty.
pub data Line { number: Size, text: Str, cells: List<Text> }

// One that isn't a month or a quarter, such as a yearly average, has no season.
pub data Column { heading: Text, season: Season? }

pub type Kind =
  // "Year Q1 Q2", which starts a table.
  | headings(List<Column>)
  // "Year,Q4 index", whose figures would otherwise be read as whole years'.
  | unclear_headings
  // "2019 Q1 101.4", or a table's "2019 101.4 102.6".
  | row(Period)
  // "Mar-19 103", which mustn't be skipped as a title.
  | row_without_period
  // "Year North South", which can't be read, but shows that the rows below aren't the last table's.
  | other_headings
  // A title or a footnote, such as "March bulletin" or "2015 = 100".
  | text

pub fn Line.kind(self) -> Kind {
  columns = columns_of(@cells)
  if columns.count(column => column.season is not none) >= 4 { return :headings(columns) }

  // Fewer months or quarters than that can also be in a row, as in "2019,Q1,101.4", or in a title.
  period = read_period(@cells[0])
  is_like_a_row = period is not none or looks_like_figures(@cells)
  if not columns.is_empty() and not is_like_a_row and not is_title(@cells[0], columns) {
    return :headings(columns)
  }

  if has_unclear_heading(@cells) { return :unclear_headings }

  // "2015 = 100" begins with a period, but isn't a row.
  if is_like_a_row and not @text.has('=') and not @text.starts_with("#") {
    return if period is some(known) { :row(known) } else { :row_without_period }
  }

  if looks_like_headings(@cells) { :other_headings } else { :text }
}

// The cells from the first month or quarter on, if that's the first or the second cell.
fn columns_of(cells: [Text]) -> List<Column> {
  start = cells.first_items(2).find_where(cell => read_season(cell) is not none) else return []
  cells[start..].map(heading => Column { heading, season: read_season(heading) })
}

// In a title such as "March bulletin", other words come straight after the month or the quarter.
fn is_title(first_cell: Str, columns: [Column]) -> Bool {
  next = columns[1..].first_where(column => not column.heading.is_empty()) else return false
  next.season is none and not heads_years(first_cell) and not first_cell.is_empty()
}

// A figure after what may be a mistyped period, or else several figures and little else.
fn looks_like_figures(cells: [Text]) -> Bool {
  figure_count = cells.count(cell => read_cell(cell) is :figure(_, _))
  has_digit = cells[0].bytes.any(byte => byte.is_digit())
  figure_count > 0 and (has_digit or cells[0].is_empty() or read_season(cells[0]) is not none)
    or figure_count >= 2 and cells.size <= figure_count + 1
}

// A month with a year after it is only a base or a date of publication.
fn has_unclear_heading(cells: [Text]) -> Bool {
  [label, heading, ..] = cells else return false
  (word, rest) = heading.cut(' ')
  heads_years(label)
    and read_season(word.strip_suffix("*") else word) is not none
    and not (rest else "").bytes.any(byte => byte.is_digit())
}

fn looks_like_headings(cells: [Text]) -> Bool {
  heads_years(cells[0]) or any at in 1..cells.size {
    read_season(cells[at - 1]) is not none and read_season(cells[at]) is not none
  }
}

fn heads_years(cell: Str) -> Bool { cell.lower_ascii() is "year" | "period" }
