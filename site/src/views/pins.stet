// A numbered pin for each seam in the chart, which leads to what was done there.
import ../chart/axes { Timeline }
import ../seam_notes
import ../workspace
import ./details

pub view Pins(timeline: Timeline) {
  for seam in workspace.seams key seam.number {
    (from, to) = (timeline.x(seam.before.month + 1), timeline.x(seam.after.month))
    title = seam_notes.title_of(seam)
    <div
      class="seam-mark"
      class.apart={seam.kind is :apart}
      style.left="{from}%"
      style.width="{to - from}%"
    >
      <button
        class="plain pin"
        class.low={seam.number % 2 == 0}
        aria-label="Seam {seam.number}: {title}"
        data-tip={title}
        on.click={details.show_seam(seam.number)}
      >
        "{seam.number}"
      </button>
    </div>
  }
}
