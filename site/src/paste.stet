// Turns pasted text into figures. A line that might be misread is a problem, and never a guess.
import ./figures { Figures, Level }
import ./paste/bases { StatedBase, refuse_second_bases }
import ./paste/cells { Cell, is_flag, read_cell, split_line, starts_with_figure }
import ./paste/dates { settle_spelling }
import ./paste/findings { Entry, Findings, Problem }
import ./paste/line { Line }
import ./paste/tables { Tables }
import ./period { Period }
import ./period_text { spelling_of }

pub data Paste {
  // This is none if there are no figures, or if there's any problem.
  figures: Figures?,
  problems: List<Problem>,
  skipped_lines: List<Size>,
  // The headings of any columns whose figures are left out.
  skipped_columns: List<Text>,
  is_rounded: Bool,
}

type Reader {
  found: Findings = Findings {},
  tables: Tables = Tables(),
  bases: List<StatedBase> = [],
}

pub fn read_paste(text: Str) -> Paste {
  var reader = Reader {}
  for index, line in text.replace("\u{a0}", " ").replace("\u{feff}", "").lines() {
    if line.is_blank() { continue }
    cells = split_line(line)
    if cells.any(cell => not cell.is_empty()) {
      reader.add_line(Line { number: index + 1, text: line, cells })
    }
  }

  reader.finish()
}

fn Reader.add_line(edit self, line: Line) {
  if StatedBase.of(line) is some(base) { @bases.push(base) }
  match line.kind() {
    :headings(columns) => @tables.add_headings(line.number, columns, edit @found)
    :unclear_headings => @found.refuse(
      line.number,
      "Head each column with just its month or quarter, such as Dec or Q4.",
    )
    :row(period) if period.interval == :year and @tables.is_open() =>
      @tables.add_row(line.number, period.year(), line.cells[1..], edit @found)
    :row(period) => @add_row(line, period)
    :row_without_period => @found.refuse(
      line.number,
      "This needs a period with its year in full, such as 2019-03, Mar 2019 or 2019 Q1.",
    )
    :other_headings => {
      @tables.add_other_headings(line.text)
      @skip(line)
    }
    :text => {
      @tables.add_text(line.text)
      @skip(line)
    }
  }
}

fn Reader.skip(edit self, line: Line) {
  if starts_with_figure(line.text) {
    @found.refuse(line.number, "There’s a note after the figure here. Take it out.")
  } else {
    @found.skipped_lines.push(line.number)
  }
}

// A row that's in no table has just one figure.
fn Reader.add_row(edit self, line: Line, period: Period) {
  cells = line.cells
  if cells.size > 2 and not cells[2..].all(cell => is_flag(cell)) {
    return @found.refuse(
      line.number,
      "There’s more than one figure here. Paste one column at a time.",
    )
  }

  // A period by itself may be a title, so it has no say in how the others are read. But a date with
  // an empty cell shows how far apart the dates are.
  if cells[1..].all(cell => cell.is_empty()) { @tables.add_text(line.text) }
  spelling = spelling_of(cells[0])
  if cells.get(1) is some(cell) and (spelling == :date or not cell.is_empty()) {
    @found.entries.push(Entry { line: line.number, period, spelling, cell })
  }
}

fn Reader.finish(edit self) -> Paste {
  refuse_second_bases(@bases, edit @found)
  settle_spelling(edit @found)
  var levels = Map<Period, Level>(), is_rounded = false
  for entry in copy @found.entries {
    cell = read_cell(entry.cell)
    if (complaint_about(cell, entry.cell) else clash(entry.period, levels)) is some(message) {
      @found.refuse(entry.line, message)
    } else if cell is :figure(level, was_rounded) {
      levels[entry.period] = level
      is_rounded = is_rounded or was_rounded
    }
  }

  Paste {
    figures: if @found.problems.is_empty() { Figures.of(levels) } else { none },
    problems: @found.problems.sorted_by(problem => problem.line),
    skipped_lines: (@found.skipped_lines + @tables.lines_without_rows()).sorted(),
    skipped_columns: @found.skipped_columns.keys(),
    is_rounded,
  }
}

fn complaint_about(cell: Cell, text: Str) -> Text? {
  match cell {
    :missing | :figure(_, _) => none
    :two_ways_to_read => "The comma in “{text}” could mark decimals or thousands. Use a point."
    :out_of_range => "“{text}” can’t be an index, which is above zero and at most a billion."
    :not_a_number => "“{text}” isn’t a number."
  }
}

fn clash(period: Period, earlier: Map<Period, Level>) -> Text? {
  if earlier.has(period) {
    return "{period.label()} is here twice. Paste a revision by itself."
  }

  for other, _ in earlier {
    if other.interval == period.interval { return none }
    return "{period.label()} is a {period.interval.noun}, but the figures above are {other.interval.adjective}."
  }

  none
}
