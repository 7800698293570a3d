// The links that the analyst has supplied, including any that the series isn't using.
import icons { Icon }
import ../bridge { Bridge }
import ../seam_notes
import ../seams { published_period }
import ../workspace
import ./bridge_editor { change_link, supply_link }

pub view BridgeList() {
  for index, bridge in workspace.study.bridges key index {
    <Row bridge={bridge}/>
  }
  for seam in workspace.seams key seam.number {
    if seam.kind is not :apart { continue }
    <button class="small" on.click={supply_link(seam)}>
      <Icon name={icons.link}/>
      "Link across the break at {published_period(workspace.series, seam.after).label()}"
    </button>
  }
}

fn is_followed(bridge: Bridge) -> Bool {
  workspace.series.joining.joins.any(
    join => join.basis is :supplied(followed) and workspace.as_supplied(followed) == bridge
  )
}

view Row(bridge: Bridge) {
  names = "“{workspace.name_of(bridge.earlier)}” to “{workspace.name_of(bridge.later)}”"

  <div class="bridge">
    <div>
      "Your link from {names}: {seam_notes.assumption_of(bridge)}."
      if not is_followed(bridge) {
        <span class="warning">
          " It isn’t in use, since they’re already connected or a figure is gone."
        </span>
      }
    </div>
    <button
      class="ghost icon small"
      aria-label="Edit the link from {names}"
      data-tip="Edit"
      on.click={change_link(bridge)}
    >
      <Icon name={icons.pencil}/>
    </button>
    <button
      class="ghost icon small"
      aria-label="Remove the link from {names}"
      data-tip="Remove"
      on.click={workspace.change(study => study.unlink(bridge))}
    >
      <Icon name={icons.x}/>
    </button>
  </div>
}
