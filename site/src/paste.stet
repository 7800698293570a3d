// Turns pasted text into figures. A line that might be misread is a problem, and never a guess.
import ./figures { Figures, Level }
import ./paste/cells { Cell, is_flag, read_cell, split_line, starts_with_figure, states_base }
import ./paste/findings { Entry, Findings, Problem }
import ./paste/line { Line }
import ./paste/tables { Tables }
import ./period { Interval, Period }
import ./period_text { spelling_of }

pub data Paste {
  // This is none if there are no figures, or if there's any problem.
  figures: Figures?,
  problems: List<Problem>,
  skipped_lines: List<Size>,
  // The headings of any columns whose figures are left out.
  skipped_columns: List<Text>,
  is_rounded: Bool,
}

// A line that states a base. Its spacing is evened out, so that a repeat can be recognized.
data StatedBase { line: Size, words: Text }

type Reader {
  found: Findings = Findings {},
  tables: Tables = Tables(),
  bases: List<StatedBase> = [],
}

pub fn read_paste(text: Str) -> Paste {
  var reader = Reader {}
  for index, line in text.replace("\u{a0}", " ").replace("\u{feff}", "").lines() {
    if line.is_blank() { continue }
    cells = split_line(line)
    if cells.any(cell => not cell.is_empty()) {
      reader.add_line(Line { number: index + 1, text: line, cells })
    }
  }

  reader.finish()
}

fn Reader.add_line(edit self, line: Line) {
  if states_base(line.text) {
    @bases.push(StatedBase { line: line.number, words: line.text.words().list().join(" ") })
  }

  match line.kind() {
    :headings(columns) => @tables.add_headings(line.number, columns, edit @found)
    :unclear_headings => @found.refuse(
      line.number,
      "Head each column with just its month or quarter, such as Dec or Q4.",
    )
    :row(period) if period.interval == :year and @tables.is_open() =>
      @tables.add_row(line.number, period.year(), line.cells[1..], edit @found)
    :row(period) => @add_row(line, period)
    :row_without_period => @found.refuse(
      line.number,
      "This needs a period with its year in full, such as 2019-03, Mar 2019 or 2019 Q1.",
    )
    :other_headings => {
      @tables.add_other_headings(line.text)
      @skip(line)
    }
    :text => {
      @tables.add_text(line.text)
      @skip(line)
    }
  }
}

fn Reader.skip(edit self, line: Line) {
  if starts_with_figure(line.text) {
    @found.refuse(line.number, "There’s a note after the figure here. Take it out.")
  } else {
    @found.skipped_lines.push(line.number)
  }
}

// A row that's in no table has just one figure.
fn Reader.add_row(edit self, line: Line, period: Period) {
  cells = line.cells
  if cells.size > 2 and not cells[2..].all(cell => is_flag(cell)) {
    return @found.refuse(
      line.number,
      "There’s more than one figure here. Paste one column at a time.",
    )
  }

  // A period by itself may be a title, so it has no say in how the others are read. But a date with
  // an empty cell shows how far apart the dates are.
  if cells[1..].all(cell => cell.is_empty()) { @tables.add_text(line.text) }
  spelling = spelling_of(cells[0])
  if cells.get(1) is some(cell) and (spelling == :date or not cell.is_empty()) {
    @found.entries.push(Entry { line: line.number, period, spelling, cell })
  }
}

// One line can't show what its spelling means, but several that are all alike do.
fn Reader.settle_spelling(edit self) {
  if @found.entries.size >= 2 and @found.entries.all(entry => entry.spelling == :date) {
    return @widen_dates()
  }

  // Among other spellings, a date with no figure is only a title.
  rows = @found.entries.filter(entry => entry.spelling != :date or entry.has_figure())
  if rows.size >= 2 and rows.all(entry => entry.spelling == :like_financial_year) {
    @found.refuse(
      rows[0].line,
      "These look like financial years, which can’t be used. If they’re months, write them as in Nov 2010.",
    )
  }
}

// Many databases date a quarter or a year by its first or last day. Any other day may be the middle
// of one, or the end of a financial one.
fn Reader.widen_dates(edit self) {
  (line, start) = (@found.entries[0].line, @found.entries[0].period.start)
  interval = [Interval.year, :quarter].first_where(
    it => @found.entries.all(entry => (entry.period.start - start) % it.months == 0)
  ) else return
  if start % interval.months != 0 and (start + 1) % interval.months != 0 {
    return @found.refuse(
      line,
      "These dates are a {interval.noun} apart, but not at the start or end of one. Write each period as in 2019, 2019 Q1 or Feb 2019.",
    )
  }

  for edit entry in @found.entries {
    entry.period = Period.containing(entry.period.start, interval)
  }
}

// Figures on two bases would be read as one run, with a jump in prices where the base changes.
fn Reader.refuse_second_bases(edit self) {
  first = @found.entries.first_where(entry => entry.has_figure())?.line else return
  last = @found.entries.last_where(entry => entry.has_figure())?.line else return
  headings = Set.of(@bases.filter(base => base.line < first).map(base => base.words))
  for base in copy @bases {
    if first < base.line < last and not headings.has(base.words) {
      @found.refuse(
        base.line,
        "This line states a base, and there are figures above and below it. Paste each base separately.",
      )
    }
  }
}

fn Reader.finish(edit self) -> Paste {
  @refuse_second_bases()
  @settle_spelling()
  var levels = Map<Period, Level>(), is_rounded = false
  for entry in copy @found.entries {
    cell = read_cell(entry.cell)
    if (complaint_about(cell, entry.cell) else clash(entry.period, levels)) is some(message) {
      @found.refuse(entry.line, message)
    } else if cell is :figure(level, was_rounded) {
      levels[entry.period] = level
      is_rounded = is_rounded or was_rounded
    }
  }

  Paste {
    figures: if @found.problems.is_empty() { Figures.of(levels) } else { none },
    problems: @found.problems.sorted_by(problem => problem.line),
    skipped_lines: (@found.skipped_lines + @tables.lines_without_rows()).sorted(),
    skipped_columns: @found.skipped_columns.keys(),
    is_rounded,
  }
}

fn complaint_about(cell: Cell, text: Str) -> Text? {
  match cell {
    :missing | :figure(_, _) => none
    :two_ways_to_read => "The comma in “{text}” could mark decimals or thousands. Use a point."
    :out_of_range => "“{text}” can’t be an index, which is above zero and at most a billion."
    :not_a_number => "“{text}” isn’t a number."
  }
}

fn clash(period: Period, earlier: Map<Period, Level>) -> Text? {
  if earlier.has(period) {
    return "{period.label()} is here twice. Paste a revision by itself."
  }

  for other, _ in earlier {
    if other.interval == period.interval { return none }
    return "{period.label()} is a {period.interval.noun}, but the figures above are {other.interval.adjective}."
  }

  none
}
