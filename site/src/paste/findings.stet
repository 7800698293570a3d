// What a paste's lines have given so far.
import ../period { Period }
import ../period_text { Spelling }
import ./cells { read_cell }

// A period and the cell that goes with it. The cell is only checked once all the lines are in.
pub data Entry { line: Size, period: Period, spelling: Spelling, cell: Text }

pub fn Entry.has_figure(self) -> Bool { read_cell(@cell) is not :missing }

pub data Problem { line: Size, message: Text }

pub data Findings {
  entries: List<Entry> = [],
  problems: List<Problem> = [],
  skipped_lines: List<Size> = [],
  skipped_columns: Set<Text> = Set(),
}

pub fn Findings.refuse(edit self, line: Size, message: Str) {
  @problems.push(Problem { line, message })
}
