// Reads tables that have a row for each year, and months or quarters across the top.
import ./bases { states_base }
import ./cells { read_cell }
import ./findings { Entry, Findings }
import ./line { Column }

const short_row_message = "This row is short. Put a dash in each column that has no figure."
const parted_row_message = "A line of text separates this row from its table. Repeat the headings just above it, or paste it separately."

type Table {
  headings_line: Size,
  columns: List<Column>,
  has_rows: Bool = false,
  is_ended: Bool = false,
  // The lines of text since its headings, or its latest row.
  texts_above: List<Text> = [],
}

pub type Tables {
  // Only the last can take more rows.
  begun: List<Table>,
  // The line of the latest row, if that stopped early.
  short_row: Size?,
}

pub fn Tables.new() -> Tables { Tables { begun: [], short_row: none } }

// Whether a line that begins with a year would be a table's row.
pub fn Tables.is_open(self) -> Bool { @begun.last()?.is_ended == false }

// Headings that had no row turn out to have been only text.
pub fn Tables.lines_without_rows(self) -> List<Size> {
  @begun.filter(it => not it.has_rows).map(it => it.headings_line)
}

pub fn Tables.add_headings(
  edit self,
  line: Size,
  take columns: List<Column>,
  edit found: Findings,
) {
  if not are_within_one_year(columns) {
    found.refuse(
      line,
      "These headings run over the new year. Paste each figure beside its own period.",
    )
  }

  @begun.push(Table { headings_line: line, columns })
}

// Headings that can't be read end a table, unless they may be a second line of its own.
pub fn Tables.add_other_headings(edit self, text: Str) {
  @add_text(text)
  if edit @begun.last() is some(current) and current.has_rows { current.is_ended = true }
}

pub fn Tables.add_text(edit self, text: Str) {
  if edit @begun.last() is some(current) { current.texts_above.push(text) }
}

// `cells` are those after the year.
pub fn Tables.add_row(edit self, line: Size, year: Int, cells: [Text], edit found: Findings) {
  require @is_open()

  if @short_row.take() is some(earlier) { found.refuse(earlier, short_row_message) }
  edit current = @begun[@begun.size - 1]
  is_parted = current.is_parted_from(cells)
  current.texts_above.clear()
  current.has_rows = true
  if is_parted { return found.refuse(line, parted_row_message) }

  // It's only clear which cells a short row lacks if it's the last, it carries on from the year
  // before, and the table has no other column that its last figure might belong to.
  if cells.size < current.columns.size {
    carries_on = found.entries.last()?.period.end() == year * 12
    if not carries_on or current.columns.any(column => column.season is none) {
      return found.refuse(line, short_row_message)
    }

    @short_row = line
  }

  current.read_row(line, year, cells, edit found)
}

fn Table.read_row(self, line: Size, year: Int, cells: [Text], edit found: Findings) {
  for index, cell in cells {
    column = @columns.get(index) else {
      if cell.is_empty() { continue }
      return found.refuse(line, "This row has more figures than the table has headings.")
    }

    if column.season?.of_year(year) is some(period) {
      found.entries.push(Entry { line, period, spelling: :plain, cell })
    } else if read_cell(cell) is not :missing {
      found.skipped_columns.add(column.heading)
    }
  }
}

// Text such as "Annual average" may head a table of its own. Only a row's width can show that it
// doesn't, and one with a single figure is as wide as a whole year's.
fn Table.is_parted_from(self, cells: [Text]) -> Bool {
  if cells.is_empty() or @texts_above.is_empty() { return false }
  has_one_figure = cells[1..].all(cell => cell.is_empty())
  cells.size < @columns.size
    or (has_one_figure and @has_rows and not @texts_above.all(it => states_base(it)))
}

// Headings such as "Q3 Q4 Q1 Q2" are a financial year's, and only some are in the year of their
// row. Two such as "Q4 Q1" may be as well, and not just in reverse.
fn are_within_one_year(columns: [Column]) -> Bool {
  numbers = columns.filter_map(column => column.season?.number)
  if numbers is [first, second] { return first <= second + 1 }
  numbers == numbers.sorted() or numbers.reversed() == numbers.sorted()
}
