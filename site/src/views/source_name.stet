import ../workspace

// A fragment's name, beside the color that it has in the charts.
pub view SourceName(id: Int) {
  <span class="source color-{workspace.color_of(id)}">{workspace.name_of(id)}</span>
}
