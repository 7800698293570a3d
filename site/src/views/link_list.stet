// The links that the analyst has supplied, including any that the series isn't using.
import icons { Icon }
import ../link { Link }
import ../seam_notes
import ../seams { published_period }
import ../workspace
import ./link_editor { change_link, supply_link }

pub view LinkList() {
  for index, link in workspace.study.links key index {
    <Row link={link}/>
  }
  for seam in workspace.seams key seam.number {
    if seam.kind is not :apart { continue }
    <button class="small" on.click={supply_link(seam)}>
      <Icon name={icons.link}/>
      "Link across the break at {published_period(workspace.series, seam.after).label()}"
    </button>
  }
}

fn is_followed(link: Link) -> Bool {
  workspace.series.joining.joins.any(
    join => join.basis is :supplied(followed) and workspace.as_supplied(followed) == link
  )
}

view Row(link: Link) {
  names = "“{workspace.name_of(link.earlier)}” to “{workspace.name_of(link.later)}”"

  <div class="your-link">
    <div>
      "Your link from {names}: {seam_notes.assumption_of(link)}."
      if not is_followed(link) {
        <span class="warning">
          " It isn’t in use, since they’re already connected or a figure is gone."
        </span>
      }
    </div>
    <button
      class="ghost icon small"
      aria-label="Edit the link from {names}"
      data-tip="Edit"
      on.click={change_link(link)}
    >
      <Icon name={icons.pencil}/>
    </button>
    <button
      class="ghost icon small"
      aria-label="Remove the link from {names}"
      data-tip="Remove"
      on.click={workspace.change(study => study.unlink(link))}
    >
      <Icon name={icons.x}/>
    </button>
  </div>
}
