// Turns pasted text into figures. A line that might be misread is a problem, and never a guess.
import ./paste/cells { Cell, is_flag, read_cell, split_line, starts_with_figure, states_base }
import ./figures { Figures, Level }
import ./paste/line { Column, Line }
import ./period { Interval, Period }
import ./period_text { Spelling, spelling_of }

const short_row_message = "This row is short. Put a dash in each column that has no figure."
const parted_row_message = "A line of text separates this row from its table. Repeat the headings just above it, or paste it separately."

pub data Problem { line: Size, message: Text }

pub data Paste {
  // This is none if there are no figures, or if there's any problem.
  figures: Figures?,
  problems: List<Problem>,
  skipped_lines: List<Size>,
  // The headings of any columns whose figures are left out.
  skipped_columns: List<Text>,
  is_rounded: Bool,
}

data Entry { line: Size, period: Period, spelling: Spelling, cell: Text }

fn Entry.has_figure(self) -> Bool { read_cell(@cell) is not :missing }

// A line that states a base. Its spacing is evened out, so that a repeat can be recognized.
data StatedBase { line: Size, words: Text }

type Reader {
  entries: List<Entry> = [],
  problems: List<Problem> = [],
  skipped_lines: List<Size> = [],
  skipped_columns: Set<Text> = Set(),
  bases: List<StatedBase> = [],
  // The headings of a table that has a row for each year, and months or quarters across the top.
  columns: List<Column> = [],
  // The line of those headings, until they have a row. With none, they were only text.
  unused_headings: Size? = none,
  // The lines of text since that table's headings, or its latest row.
  texts_above: List<Text> = [],
  // The latest row of that table, if it stopped early.
  short_row: Size? = none,
}

pub fn read_paste(text: Str) -> Paste {
  var reader = Reader {}
  for index, line in text.replace("\u{a0}", " ").replace("\u{feff}", "").lines() {
    if line.is_blank() { continue }
    cells = split_line(line)
    if cells.any(cell => not cell.is_empty()) {
      reader.add_line(Line { number: index + 1, text: line, cells })
    }
  }

  reader.finish()
}

fn Reader.add_line(edit self, line: Line) {
  if states_base(line.text) {
    @bases.push(StatedBase { line: line.number, words: line.text.words().list().join(" ") })
  }

  match line.kind() {
    :headings(columns) => {
      @columns = columns
      @unused_headings = line.number
      @skipped_lines.push(line.number)
      @texts_above.clear()
      if not are_within_one_year(columns) {
        @refuse(
          line.number,
          "These headings run over the new year. Paste each figure beside its own period.",
        )
      }
    }
    :unclear_headings =>
      @refuse(line.number, "Head each column with just its month or quarter, such as Dec or Q4.")
    :row(period) if period.interval == :year and not @columns.is_empty() =>
      @add_table_row(line.number, period.year(), line.cells[1..])
    :row(period) => {
      @add_row(line.number, period, line.cells)
      if line.cells[1..].all(cell => cell.is_empty()) { @texts_above.push(line.text) }
    }
    :row_without_period => @refuse(
      line.number,
      "This needs a period with its year in full, such as 2019-03, Mar 2019 or 2019 Q1.",
    )
    :other_headings => {
      if @unused_headings is none { @columns = [] }
      @skip(line)
    }
    :text => @skip(line)
  }
}

fn Reader.skip(edit self, line: Line) {
  @texts_above.push(line.text)
  if starts_with_figure(line.text) {
    @refuse(line.number, "There’s a note after the figure here. Take it out.")
  } else {
    @skipped_lines.push(line.number)
  }
}

fn Reader.refuse(edit self, line: Size, message: Str) { @problems.push(Problem { line, message }) }

fn Reader.add_row(edit self, line: Size, period: Period, cells: [Text]) {
  if cells.size > 2 and not cells[2..].all(cell => is_flag(cell)) {
    return @refuse(line, "There’s more than one figure here. Paste one column at a time.")
  }

  // A period by itself may be a title, so it has no say in how the others are read. But a date with
  // an empty cell shows how far apart the dates are.
  spelling = spelling_of(cells[0])
  if cells.get(1) is some(cell) and (spelling == :date or not cell.is_empty()) {
    @entries.push(Entry { line, period, spelling, cell })
  }
}

fn Reader.add_table_row(edit self, line: Size, year: Int, cells: [Text]) {
  if @short_row.take() is some(earlier) { @refuse(earlier, short_row_message) }
  is_parted = @is_parted_from_table(cells)
  @texts_above.clear()
  if @unused_headings.take() is some(headings) { @skipped_lines.retain(it => it != headings) }
  if is_parted { return @refuse(line, parted_row_message) }

  // It's only clear which cells a short row lacks if it's the last, it carries on from the year
  // before, and the table has no other column that its last figure might belong to.
  if cells.size < @columns.size {
    carries_on = @entries.last()?.period.end() == year * 12
    if not carries_on or @columns.any(column => column.season is none) {
      return @refuse(line, short_row_message)
    }

    @short_row = line
  }

  for index, cell in cells {
    column = @columns.get(index) else {
      if cell.is_empty() { continue }
      return @refuse(line, "This row has more figures than the table has headings.")
    }

    if column.season?.of_year(year) is some(period) {
      @entries.push(Entry { line, period, spelling: :plain, cell })
    } else if read_cell(cell) is not :missing {
      @skipped_columns.add(column.heading)
    }
  }
}

// Text such as "Annual average" may head a table of its own. Only a row's width can show that it
// doesn't, and one with a single figure is as wide as a whole year's.
fn Reader.is_parted_from_table(self, cells: [Text]) -> Bool {
  if cells.is_empty() or @texts_above.is_empty() { return false }
  has_one_figure = cells[1..].all(cell => cell.is_empty())
  cells.size < @columns.size
    or (has_one_figure and @unused_headings is none and not @texts_above.all(it => states_base(it)))
}

// Headings such as "Q3 Q4 Q1 Q2" are a financial year's, and only some are in the year of their
// row. Two such as "Q4 Q1" may be as well, and not just in reverse.
fn are_within_one_year(columns: [Column]) -> Bool {
  numbers = columns.filter_map(column => column.season?.number)
  if numbers is [first, second] { return first <= second + 1 }
  numbers == numbers.sorted() or numbers.reversed() == numbers.sorted()
}

// One line can't show what its spelling means, but several that are all alike do.
fn Reader.settle_spelling(edit self) {
  if @entries.size >= 2 and @entries.all(entry => entry.spelling == :date) { return @widen_dates() }

  // Among other spellings, a date with no figure is only a title.
  rows = @entries.filter(entry => entry.spelling != :date or entry.has_figure())
  if rows.size >= 2 and rows.all(entry => entry.spelling == :like_financial_year) {
    @refuse(
      rows[0].line,
      "These look like financial years, which can’t be used. If they’re months, write them as in Nov 2010.",
    )
  }
}

// Many databases date a quarter or a year by its first or last day. Any other day may be the middle
// of one, or the end of a financial one.
fn Reader.widen_dates(edit self) {
  (line, start) = (@entries[0].line, @entries[0].period.start)
  interval = [Interval.year, :quarter].first_where(
    it => @entries.all(entry => (entry.period.start - start) % it.months == 0)
  ) else return
  if start % interval.months != 0 and (start + 1) % interval.months != 0 {
    return @refuse(
      line,
      "These dates are a {interval.noun} apart, but not at the start or end of one. Write each period as in 2019, 2019 Q1 or Feb 2019.",
    )
  }

  for edit entry in @entries {
    entry.period = Period.containing(entry.period.start, interval)
  }
}

// Figures on two bases would be read as one run, with a jump in prices where the base changes.
fn Reader.refuse_second_bases(edit self) {
  first = @entries.first_where(entry => entry.has_figure())?.line else return
  last = @entries.last_where(entry => entry.has_figure())?.line else return
  headings = Set.of(@bases.filter(base => base.line < first).map(base => base.words))
  for base in copy @bases {
    if first < base.line < last and not headings.has(base.words) {
      @refuse(
        base.line,
        "This line states a base, and there are figures above and below it. Paste each base separately.",
      )
    }
  }
}

fn Reader.finish(edit self) -> Paste {
  @refuse_second_bases()
  @settle_spelling()
  var levels = Map<Period, Level>(), is_rounded = false
  for entry in copy @entries {
    cell = read_cell(entry.cell)
    if (complaint_about(cell, entry.cell) else clash(entry.period, levels)) is some(message) {
      @refuse(entry.line, message)
    } else if cell is :figure(level, was_rounded) {
      levels[entry.period] = level
      is_rounded = is_rounded or was_rounded
    }
  }

  Paste {
    figures: if @problems.is_empty() { Figures.of(levels) } else { none },
    problems: @problems.sorted_by(problem => problem.line),
    skipped_lines: @skipped_lines,
    skipped_columns: @skipped_columns.keys(),
    is_rounded,
  }
}

fn complaint_about(cell: Cell, text: Str) -> Text? {
  match cell {
    :missing | :figure(_, _) => none
    :two_ways_to_read => "The comma in “{text}” could mark decimals or thousands. Use a point."
    :out_of_range => "“{text}” can’t be an index, which is above zero and at most a billion."
    :not_a_number => "“{text}” isn’t a number."
  }
}

fn clash(period: Period, earlier: Map<Period, Level>) -> Text? {
  if earlier.has(period) {
    return "{period.label()} is here twice. Paste a revision by itself."
  }

  for other, _ in earlier {
    if other.interval == period.interval { return none }
    return "{period.label()} is a {period.interval.noun}, but the figures above are {other.interval.adjective}."
  }

  none
}
