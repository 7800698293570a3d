// Turns pasted text into figures. A line that might be misread is a problem, and never a guess.
import ./cells { Cell, is_flag, read_cell, split_line, starts_with_figure, states_base }
import ./figures { Figures, Level }
import ./period { Interval, Period }
import ./period_text { Season, Spelling, read_period, read_season, spelling_of }

const short_row_message = "This row is short. Put a dash in each column that has no figure."
const parted_row_message = "A line of text separates this row from its table. Repeat the headings just above it, or paste it separately."

pub data Problem { line: Size, message: Text }

pub data Paste {
  // This is none if there are no figures, or if there's any problem.
  figures: Figures?,
  problems: List<Problem>,
  skipped_lines: List<Size>,
  // The headings of any columns whose figures are left out.
  skipped_columns: List<Text>,
  is_rounded: Bool,
}

data Entry { line: Size, period: Period, spelling: Spelling, cell: Text }

fn Entry.has_figure(self) -> Bool { read_cell(@cell) is not :missing }

// A line that states a base. Its spacing is evened out, so that a repeat can be recognized.
data StatedBase { line: Size, words: Text }

// One that isn't a month or a quarter, such as a yearly average, has no season.
data Column { heading: Text, season: Season? }

type Reader {
  entries: List<Entry> = [],
  problems: List<Problem> = [],
  skipped_lines: List<Size> = [],
  skipped_columns: Set<Text> = Set(),
  bases: List<StatedBase> = [],
  // The headings of a table that has a row for each year, and months or quarters across the top.
  columns: List<Column> = [],
  // The line of those headings, until they have a row. With none, they were only text.
  unused_headings: Size? = none,
  // The lines of text since that table's headings, or its latest row.
  texts_above: List<Text> = [],
  // The latest row of that table, if it stopped early.
  short_row: Size? = none,
}

pub fn read_paste(text: Str) -> Paste {
  var reader = Reader {}
  for index, line in text.replace("\u{a0}", " ").replace("\u{feff}", "").lines() {
    if not line.is_blank() { reader.add_line(index + 1, line) }
  }

  reader.finish()
}

fn Reader.add_line(edit self, line: Size, text: Str) {
  cells = split_line(text)
  if cells.all(cell => cell.is_empty()) { return }
  if states_base(text) {
    @bases.push(StatedBase { line, words: text.words().list().join(" ") })
  }

  if read_columns(cells) is some(columns) {
    @columns = columns
    @unused_headings = line
    @skipped_lines.push(line)
    @texts_above.clear()
    if not are_within_one_year(columns) {
      @refuse(
        line,
        "These headings run over the new year. Paste each figure beside its own period.",
      )
    }
  } else if has_unclear_heading(cells) {
    @refuse(line, "Head each column with just its month or quarter, such as Dec or Q4.")
  } else if text.has('=') or text.starts_with("#") {
    // "2015 = 100" begins with a period, but is a heading.
    @skip(line, text, cells)
  } else if read_period(cells[0]) is some(period) {
    if period.interval == :year and not @columns.is_empty() {
      @add_table_row(line, period.year(), cells[1..])
    } else {
      @add_row(line, period, cells)
      if cells[1..].all(cell => cell.is_empty()) { @texts_above.push(text) }
    }
  } else if looks_like_figures(cells) {
    @refuse(
      line,
      "This needs a period with its year in full, such as 2019-03, Mar 2019 or 2019 Q1.",
    )
  } else {
    @skip(line, text, cells)
  }
}

fn Reader.skip(edit self, line: Size, text: Str, cells: [Text]) {
  @texts_above.push(text)
  if @unused_headings is none and begins_another_table(cells) { @columns = [] }
  if starts_with_figure(text) {
    @refuse(line, "There’s a note after the figure here. Take it out.")
  } else {
    @skipped_lines.push(line)
  }
}

fn Reader.refuse(edit self, line: Size, message: Str) { @problems.push(Problem { line, message }) }

fn Reader.add_row(edit self, line: Size, period: Period, cells: [Text]) {
  if cells.size > 2 and not cells[2..].all(cell => is_flag(cell)) {
    return @refuse(line, "There’s more than one figure here. Paste one column at a time.")
  }

  // A period by itself may be a title, so it has no say in how the others are read. But a date with
  // an empty cell shows how far apart the dates are.
  spelling = spelling_of(cells[0])
  if cells.get(1) is some(cell) and (spelling == :date or not cell.is_empty()) {
    @entries.push(Entry { line, period, spelling, cell })
  }
}

fn Reader.add_table_row(edit self, line: Size, year: Int, cells: [Text]) {
  if @short_row.take() is some(earlier) { @refuse(earlier, short_row_message) }
  is_parted = @is_parted_from_table(cells)
  @texts_above.clear()
  if @unused_headings.take() is some(headings) { @skipped_lines.retain(it => it != headings) }
  if is_parted { return @refuse(line, parted_row_message) }

  // It's only clear which cells a short row lacks if it's the last, it carries on from the year
  // before, and the table has no other column that its last figure might belong to.
  if cells.size < @columns.size {
    carries_on = @entries.last()?.period.end() == year * 12
    if not carries_on or @columns.any(column => column.season is none) {
      return @refuse(line, short_row_message)
    }

    @short_row = line
  }

  for index, cell in cells {
    column = @columns.get(index) else {
      if cell.is_empty() { continue }
      return @refuse(line, "This row has more figures than the table has headings.")
    }

    if column.season?.of_year(year) is some(period) {
      @entries.push(Entry { line, period, spelling: :plain, cell })
    } else if read_cell(cell) is not :missing {
      @skipped_columns.add(column.heading)
    }
  }
}

// Text such as "Annual average" may head a table of its own. Only a row's width can show that it
// doesn't, and one with a single figure is as wide as a whole year's.
fn Reader.is_parted_from_table(self, cells: [Text]) -> Bool {
  if cells.is_empty() or @texts_above.is_empty() { return false }
  has_one_figure = cells[1..].all(cell => cell.is_empty())
  cells.size < @columns.size
    or (has_one_figure and @unused_headings is none and not @texts_above.all(it => states_base(it)))
}

fn read_columns(cells: [Text]) -> List<Column>? {
  columns = cells.map(heading => Column { heading, season: read_season(heading) })
  start = try columns.find_where(column => column.season is not none)
  if start > 1 { return none }
  has_many = columns.count(column => column.season is not none) >= 4
  if has_many or not is_title_or_row(cells, start) { columns[start..].list() } else { none }
}

// The cell at `season` is a month or a quarter, which a title such as "March bulletin" can have
// too. So can a row such as "2019,Q1,101.4", which is refused.
fn is_title_or_row(cells: [Text], season: Size) -> Bool {
  if read_period(cells[0]) is not none or looks_like_figures(cells) { return true }
  next = cells[season + 1..].first_where(cell => not cell.is_empty()) else return false
  read_season(next) is none and not heads_years(cells[0]) and not cells[0].is_empty()
}

fn heads_years(cell: Str) -> Bool { cell.lower_ascii() is "year" | "period" }

// As "Year,Q4 index" has, whose figures would otherwise be read as whole years'. A month with a
// year after it is only a base or a date of publication.
fn has_unclear_heading(cells: [Text]) -> Bool {
  [label, heading, ..] = cells else return false
  (word, rest) = heading.cut(' ')
  heads_years(label)
    and read_season(word.strip_suffix("*") else word) is not none
    and not (rest else "").bytes.any(byte => byte.is_digit())
}

// Headings such as "Year Average" give no months or quarters that can be read, but the rows below
// them aren't the last table's.
fn begins_another_table(cells: [Text]) -> Bool {
  heads_years(cells[0]) or any at in 1..cells.size {
    read_season(cells[at - 1]) is not none and read_season(cells[at]) is not none
  }
}

// Headings such as "Q3 Q4 Q1 Q2" are a financial year's, and only some are in the year of their
// row. Two such as "Q4 Q1" may be as well, and not just in reverse.
fn are_within_one_year(columns: [Column]) -> Bool {
  numbers = columns.filter_map(column => column.season?.number)
  if numbers is [first, second] { return first <= second + 1 }
  numbers == numbers.sorted() or numbers.reversed() == numbers.sorted()
}

// Titles and footnotes are skipped, but a line of figures with a mistyped period mustn't be.
fn looks_like_figures(cells: [Text]) -> Bool {
  figure_count = cells.count(cell => read_cell(cell) is :figure(_, _))
  has_digit = cells[0].bytes.any(byte => byte.is_digit())
  figure_count > 0 and (has_digit or cells[0].is_empty() or read_season(cells[0]) is not none)
    or figure_count >= 2 and cells.size <= figure_count + 1
}

// One line can't show what its spelling means, but several that are all alike do.
fn Reader.settle_spelling(edit self) {
  if @entries.size >= 2 and @entries.all(entry => entry.spelling == :date) { return @widen_dates() }

  // Among other spellings, a date with no figure is only a title.
  rows = @entries.filter(entry => entry.spelling != :date or entry.has_figure())
  if rows.size >= 2 and rows.all(entry => entry.spelling == :like_financial_year) {
    @refuse(
      rows[0].line,
      "These look like financial years, which can’t be used. If they’re months, write them as in Nov 2010.",
    )
  }
}

// Many databases date a quarter or a year by its first or last day. Any other day may be the middle
// of one, or the end of a financial one.
fn Reader.widen_dates(edit self) {
  (line, start) = (@entries[0].line, @entries[0].period.start)
  interval = [Interval.year, :quarter].first_where(
    it => @entries.all(entry => (entry.period.start - start) % it.months == 0)
  ) else return
  if start % interval.months != 0 and (start + 1) % interval.months != 0 {
    return @refuse(
      line,
      "These dates are a {interval.noun} apart, but not at the start or end of one. Write each period as in 2019, 2019 Q1 or Feb 2019.",
    )
  }

  for edit entry in @entries {
    entry.period = Period.containing(entry.period.start, interval)
  }
}

// Figures on two bases would be read as one run, with a jump in prices where the base changes.
fn Reader.refuse_second_bases(edit self) {
  first = @entries.first_where(entry => entry.has_figure())?.line else return
  last = @entries.last_where(entry => entry.has_figure())?.line else return
  headings = Set.of(@bases.filter(base => base.line < first).map(base => base.words))
  for base in copy @bases {
    if first < base.line < last and not headings.has(base.words) {
      @refuse(
        base.line,
        "This line states a base, and there are figures above and below it. Paste each base separately.",
      )
    }
  }
}

fn Reader.finish(edit self) -> Paste {
  @refuse_second_bases()
  @settle_spelling()
  var levels = Map<Period, Level>(), is_rounded = false
  for entry in copy @entries {
    cell = read_cell(entry.cell)
    if (complaint_about(cell, entry.cell) else clash(entry.period, levels)) is some(message) {
      @refuse(entry.line, message)
    } else if cell is :figure(level, was_rounded) {
      levels[entry.period] = level
      is_rounded = is_rounded or was_rounded
    }
  }

  Paste {
    figures: if @problems.is_empty() { Figures.of(levels) } else { none },
    problems: @problems.sorted_by(problem => problem.line),
    skipped_lines: @skipped_lines,
    skipped_columns: @skipped_columns.keys(),
    is_rounded,
  }
}

fn complaint_about(cell: Cell, text: Str) -> Text? {
  match cell {
    :missing | :figure(_, _) => none
    :two_ways_to_read => "The comma in “{text}” could mark decimals or thousands. Use a point."
    :out_of_range => "“{text}” can’t be an index, which is above zero and at most a billion."
    :not_a_number => "“{text}” isn’t a number."
  }
}

fn clash(period: Period, earlier: Map<Period, Level>) -> Text? {
  if earlier.has(period) {
    return "{period.label()} is here twice. Paste a revision by itself."
  }

  for other, _ in earlier {
    if other.interval == period.interval { return none }
    return "{period.label()} is a {period.interval.noun}, but the figures above are {other.interval.adjective}."
  }

  none
}
