// Turns pasted text into figures. A line that might be misread is a problem, and never a guess.
import ./cells { Cell, is_flag, read_cell, split_line, starts_with_figure, states_base }
import ./figures { Figures, Level }
import ./period { Interval, Period }
import ./period_text { Season, Spelling, read_period, read_season, spelling_of }

const short_row_message = "This row is short. Put a dash in each column that has no figure."

pub data Problem { line: Size, message: Text }

pub data Paste {
  // This is none if there are no figures, or if there's any problem.
  figures: Figures?,
  problems: List<Problem>,
  skipped_lines: List<Size>,
  // The headings of any columns whose figures are left out.
  skipped_columns: List<Text>,
  is_rounded: Bool,
}

data Entry { line: Size, period: Period, spelling: Spelling, cell: Text }

fn Entry.has_figure(self) -> Bool { read_cell(@cell) is not :missing }

// A line that states a base. Its spacing is evened out, so that a repeat can be recognized.
data StatedBase { line: Size, words: Text }

// One that isn't a month or a quarter, such as a yearly average, has no season.
data Column { heading: Text, season: Season? }

type Reader {
  entries: List<Entry> = [],
  problems: List<Problem> = [],
  skipped_lines: List<Size> = [],
  skipped_columns: Set<Text> = Set(),
  bases: List<StatedBase> = [],
  // The headings of a table that has a row for each year, and months or quarters across the top.
  columns: List<Column> = [],
  // The latest row of that table, if it stopped early.
  short_row: Size? = none,
}

pub fn read_paste(text: Str) -> Paste {
  var reader = Reader {}
  for index, line in text.replace("\u{a0}", " ").replace("\u{feff}", "").lines() {
    if not line.is_blank() { reader.add_line(index + 1, line) }
  }

  reader.finish()
}

fn Reader.add_line(edit self, line: Size, text: Str) {
  cells = split_line(text)
  if cells.all(cell => cell.is_empty()) { return }
  if states_base(text) {
    @bases.push(StatedBase { line, words: text.words().list().join(" ") })
  }

  if read_columns(cells) is some(columns) {
    @columns = columns
    if not are_within_one_year(columns) {
      @refuse(
        line,
        "These headings run over the new year. Paste each figure beside its own period.",
      )
    }
  } else if text.has('=') or text.starts_with("#") {
    // "2015 = 100" begins with a period, but is a heading.
    @skip(line, text)
  } else if read_period(cells[0]) is some(period) {
    if period.interval == :year and not @columns.is_empty() {
      @add_table_row(line, period.year(), cells[1..])
    } else {
      @add_row(line, period, cells)
    }
  } else if looks_like_figures(cells) {
    @refuse(
      line,
      "This needs a period with its year in full, such as 2019-03, Mar 2019 or 2019 Q1.",
    )
  } else {
    @skip(line, text)
  }
}

fn Reader.skip(edit self, line: Size, text: Str) {
  if starts_with_figure(text) {
    @refuse(line, "There’s a note after the figure here. Take it out.")
  } else {
    @skipped_lines.push(line)
  }
}

fn Reader.refuse(edit self, line: Size, message: Str) { @problems.push(Problem { line, message }) }

fn Reader.add_row(edit self, line: Size, period: Period, cells: [Text]) {
  if cells.size > 2 and not cells[2..].all(cell => is_flag(cell)) {
    return @refuse(line, "There’s more than one figure here. Paste one column at a time.")
  }

  // A period by itself may be a title, so it has no say in how the others are read.
  if cells.get(1) is some(cell) and not cell.is_empty() {
    @entries.push(Entry { line, period, spelling: spelling_of(cells[0]), cell })
  }
}

fn Reader.add_table_row(edit self, line: Size, year: Int, cells: [Text]) {
  if @short_row.take() is some(earlier) { @refuse(earlier, short_row_message) }

  // It's only clear which cells a short row lacks if it's the last, it carries on from the year
  // before, and the table has no other column that its last figure might belong to.
  if cells.size < @columns.size {
    carries_on = @entries.last()?.period.end() == year * 12
    if not carries_on or @columns.any(column => column.season is none) {
      return @refuse(line, short_row_message)
    }

    @short_row = line
  }

  for index, cell in cells {
    column = @columns.get(index) else {
      if cell.is_empty() { continue }
      return @refuse(line, "This row has more figures than the table has headings.")
    }

    if column.season?.of_year(year) is some(period) {
      @entries.push(Entry { line, period, spelling: :plain, cell })
    } else if read_cell(cell) is not :missing {
      @skipped_columns.add(column.heading)
    }
  }
}

fn read_columns(cells: [Text]) -> List<Column>? {
  columns = cells.map(heading => Column { heading, season: read_season(heading) })
  start = try columns.find_where(column => column.season is not none)
  if start > 1 or columns.count(column => column.season is not none) < 4 { return none }
  columns[start..].list()
}

// Headings such as "Q3 Q4 Q1 Q2" are a financial year's, and only some are in the year of their
// row.
fn are_within_one_year(columns: [Column]) -> Bool {
  numbers = columns.filter_map(column => column.season?.number)
  numbers == numbers.sorted() or numbers.reversed() == numbers.sorted()
}

// Titles and footnotes are skipped, but a line of figures with a mistyped period mustn't be.
fn looks_like_figures(cells: [Text]) -> Bool {
  figure_count = cells.count(cell => read_cell(cell) is :figure(_, _))
  has_digit = cells[0].bytes.any(byte => byte.is_digit())
  figure_count > 0 and (has_digit or cells[0].is_empty() or read_season(cells[0]) is not none)
    or figure_count >= 2 and cells.size <= figure_count + 1
}

// One line can't show what its spelling means, but several that are all alike do.
fn Reader.settle_spelling(edit self) {
  if @entries.size < 2 or @entries.any(entry => entry.spelling != @entries[0].spelling) { return }
  match @entries[0].spelling {
    :plain => {}
    :date => @widen_dates()
    :like_financial_year => @refuse(
      @entries[0].line,
      "These look like financial years, which can’t be used. If they’re months, write them as in Nov 2010.",
    )
  }
}

// Many databases date a quarter or a year by its first or last day. Any other day may be the middle
// of one, or the end of a financial one.
fn Reader.widen_dates(edit self) {
  (line, start) = (@entries[0].line, @entries[0].period.start)
  interval = [Interval.year, :quarter].first_where(
    it => @entries.all(entry => (entry.period.start - start) % it.months == 0)
  ) else return
  if start % interval.months != 0 and (start + 1) % interval.months != 0 {
    return @refuse(
      line,
      "These dates are a {interval.noun} apart, but not at the start or end of one. Write each period as in 2019, 2019 Q1 or Feb 2019.",
    )
  }

  for edit entry in @entries {
    entry.period = Period.containing(entry.period.start, interval)
  }
}

// Figures on two bases would be read as one run, with a jump in prices where the base changes.
fn Reader.refuse_second_bases(edit self) {
  first = @entries.first_where(entry => entry.has_figure())?.line else return
  last = @entries.last_where(entry => entry.has_figure())?.line else return
  headings = Set.of(@bases.filter(base => base.line < first).map(base => base.words))
  for base in copy @bases {
    if first < base.line < last and not headings.has(base.words) {
      @refuse(
        base.line,
        "This line states a base, and there are figures above and below it. Paste each base separately.",
      )
    }
  }
}

fn Reader.finish(edit self) -> Paste {
  @refuse_second_bases()
  @settle_spelling()
  var levels = Map<Period, Level>(), is_rounded = false
  for entry in copy @entries {
    cell = read_cell(entry.cell)
    if (complaint_about(cell, entry.cell) else clash(entry.period, levels)) is some(message) {
      @refuse(entry.line, message)
    } else if cell is :figure(level, was_rounded) {
      levels[entry.period] = level
      is_rounded = is_rounded or was_rounded
    }
  }

  Paste {
    figures: if @problems.is_empty() { Figures.of(levels) } else { none },
    problems: @problems.sorted_by(problem => problem.line),
    skipped_lines: @skipped_lines,
    skipped_columns: @skipped_columns.keys(),
    is_rounded,
  }
}

fn complaint_about(cell: Cell, text: Str) -> Text? {
  match cell {
    :missing | :figure(_, _) => none
    :two_ways_to_read => "The comma in “{text}” could mark decimals or thousands. Use a point."
    :out_of_range => "“{text}” can’t be an index, which is above zero and at most a billion."
    :not_a_number => "“{text}” isn’t a number."
  }
}

fn clash(period: Period, earlier: Map<Period, Level>) -> Text? {
  if earlier.has(period) {
    return "{period.label()} is here twice. Paste a revision by itself."
  }

  for other, _ in earlier {
    if other.interval == period.interval { return none }
    return "{period.label()} is a {period.interval.noun}, but the figures above are {other.interval.adjective}."
  }

  none
}
