// The box that figures are pasted into, with what the page makes of them.
import uploads
import extra/code_view
import ../chart/axes { Timeline }
import ../chart/sketch { Trace, sketch }
import ../figures { Figures }
import ../paste { Paste }
import ../wording

// A browser keeps about 5 MB for a site, and four centuries of months take far less than this.
const max_file_size = 500_000
const problems_shown = 4

const sample: Str = """
  2019-01  101.4        2019 Q1  101.4
  2019-02  101.9   or   2019 Q2  102.6

  or a table with a row for each year:
  Year  Q1     Q2     Q3     Q4
  2019  101.4  102.6  103.0  103.3
  """

// `paste` is what `text` reads as.
pub view PasteField(edit text: Text, paste: Paste) {
  var file_problem = ""
  live lines = @text.lines()
  live marks = paste.problems.map(it => code_view.Mark {
    line: it.line,
    start: 0,
    end: @lines.get(it.line - 1)?.size else 0,
  })

  action open(files: List<File>) {
    restart if running

    file = files.first() else return
    contents = if Files.size(file) <= max_file_size { await Files.read_text(file) } else { none }
    @file_problem = if contents is none { "That isn’t a small text or CSV file." } else { "" }
    if contents is some(read) { @text = read }
  }

  <div class="paste-field">
    <uploads.DropZone class="paste-box" on.files={open(value)}>
      <div class="row">
        <label for="figures">"Figures"</label>
        <uploads.FileButton
          class="ghost small end"
          accept=".csv,.tsv,.txt"
          multiple={false}
          on.files={open(value)}
        >
          "Open a file…"
        </uploads.FileButton>
      </div>
      // Here Escape frees the Tab key, so it mustn't also close the dialog.
      <div on.keydown.escape={event.prevent_default()}>
        <code_view.CodeField
          id="figures"
          aria-label="Figures"
          placeholder={sample}
          marks={@marks}
          value={edit @text}
        />
      </div>
    </uploads.DropZone>
    <div class="preview" role="status">
      if not @file_problem.is_empty() { <p class="danger">{@file_problem}</p> }
      if paste.figures is some(figures) {
        <Preview figures={figures} paste={paste}/>
      } else if paste.problems.is_empty() and not @text.is_blank() {
        <p>"No line has both a period and a figure, as “2019 Q1 101.4” does."</p>
      } else if paste.problems.is_empty() {
        <p class="muted">
          "Paste periods and their figures from a spreadsheet, a CSV file or a PDF. What’s read appears here."
        </p>
      } else {
        <ul class="problems">
          for index, problem in paste.problems.first_items(problems_shown) key index {
            <li><strong>"Line {problem.line}: "</strong>{problem.message}</li>
          }
          if paste.problems.size > problems_shown {
            <li>"And {paste.problems.size - problems_shown} more."</li>
          }
        </ul>
      }
    </div>
  </div>
}

view Preview(figures: Figures, paste: Paste) {
  timeline = Timeline { from: figures.first.start, to: figures.last.end() }

  <svg class="sketch" viewBox="0 0 100 100" preserveAspectRatio="none" aria-hidden="true">
    for line in sketch([Trace { source: 0, figures }], timeline) key line.source {
      <path d={line.path}/>
    }
  </svg>
  <p>
    <strong>
      {figures.count().with_noun(
        "{figures.interval().adjective} figure",
        "{figures.interval().adjective} figures",
      )}
    </strong>
    ", {figures.span_label()}"
  </p>
  for remark in remarks(figures, paste) { <p class="muted">{remark}</p> }
}

fn remarks(figures: Figures, paste: Paste) -> List<Text> {
  var found = List<Text>()
  if figures.likely_base_year() is some(year) { found.push("The base looks like {year} = 100.") }
  missing = figures.missing().map(it => it.label())
  if not missing.is_empty() {
    found.push("There’s no figure for {wording.listed_briefly(missing)}.")
  }

  skipped = paste.skipped_lines.map(line => "{line}")
  if not skipped.is_empty() {
    found.push(
      "Skipped as text: {if skipped.size == 1 { "line" } else { "lines" }} {wording.listed_briefly(skipped)}."
    )
  }

  columns = paste.skipped_columns.map(heading => "“{heading}”")
  if not columns.is_empty() {
    found.push("Skipped as not a month or a quarter: {wording.listed(columns)}.")
  }

  if paste.is_rounded { found.push("Figures are rounded to six decimal places.") }
  found
}
