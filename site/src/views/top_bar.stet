// The page's name, and what can be done with the study as a whole.
import browser
import icons { Icon }
import json
import uploads
import widgets/dialog
import widgets/menus
import widgets/toasts
import ../example { example_study }
import ../report
import ../study { Study }
import ../workspace

pub view TopBar() {
  <header class="top-bar">
    <h1><Icon name={icons.spline}/>"Price Series Splicer"</h1>
    <button
      class="ghost icon"
      aria-label="Undo"
      data-tip="Undo"
      disabled={not workspace.can_undo}
      on.click={workspace.undo_change()}
    >
      <Icon name={icons.undo_2}/>
    </button>
    <button
      class="ghost icon"
      aria-label="Redo"
      data-tip="Redo"
      disabled={not workspace.can_redo}
      on.click={workspace.redo_change()}
    >
      <Icon name={icons.redo_2}/>
    </button>
    <menus.Menu class="ghost">
      view label() { "New" <Icon name={icons.chevron_down}/> }
      <menus.MenuItem on.click={start_over(Study())}>"An empty study"</menus.MenuItem>
      <menus.MenuItem on.click={start_over(example_study())}>"The example"</menus.MenuItem>
    </menus.Menu>
    <uploads.FileButton
      class="ghost"
      data-tip="Open a saved study"
      accept=".json"
      multiple={false}
      on.files={for file in value { open_file(file) }}
    >
      "Open"
    </uploads.FileButton>
    <button
      class="ghost"
      data-tip="Save the whole study to a file"
      on.click={download(json.pretty(json.encode(workspace.study)), "json")}
    >
      "Save"
    </button>
    // The byte-order mark tells a spreadsheet that the names are in UTF-8.
    <button
      aria-label="Download CSV"
      disabled={workspace.series.points.is_empty()}
      on.click={download("\u{feff}" + report.series_csv(workspace.series, workspace.study), "csv")}
    >
      <Icon name={icons.download}/>
      <span><span class="wide-only">"Download "</span>"CSV"</span>
    </button>
  </header>
}

fn download(text: Str, extension: Str) {
  title = workspace.study.title.trim()
  Files.download(
    File([text], "{if title.is_empty() { "Price series" } else { title }}.{extension}")
  )
}

action open_file(file: File) {
  restart if running

  if json.try_decode<Study>(await Files.read_text(file) else "") is some(study) {
    start_over(study)
  } else {
    toasts.show(
      "That isn’t a saved study. For a file of figures, use “Paste a fragment”.",
      kind: :error,
    )
  }
}

// The study that's open is the only one that the browser keeps, so it asks before that's lost.
pub action start_over(next: Study) {
  skip if running

  has_work = not workspace.study.is_like(example_study()) and not workspace.study.is_like(Study())
  if has_work
      and not await dialog.confirm(
        "Replace the study that’s open?",
        detail: "Undo brings it back until you leave this page. To keep it, save it to a file first.",
        accept: "Replace",
        is_destructive: true,
      ) {
    return
  }

  workspace.replace_study(next)
}
