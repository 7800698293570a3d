// The analyst's choices of periods that do nothing. The others are on their overlaps' cards.
import icons { Icon }
import ../idle { Idle, idle_picks }
import ../wording
import ../workspace

pub view IdleList() {
  live idle = idle_picks(workspace.series, workspace.inputs.picks)

  for it in @idle { <Row idle={it}/> }
}

view Row(idle: Idle) {
  pick = workspace.study.picks.get(idle.position) else return
  names = "“{workspace.name_of(pick.one)}” with “{workspace.name_of(pick.other)}”"

  <div class="idle-pick">
    <div>
      "Your choice of {wording.periods(pick.periods)} at {names} does nothing, "
      <span class="warning">
        match idle.cause {
          :left_out(id) => "since “{workspace.name_of(id)}” isn’t in use."
          :one_fragment => "since they’re now editions of one fragment."
          :none_shared => "since they no longer share any of its periods."
          :superseded => "since you’ve made a more recent choice there."
          :joined_already => "since your more recent choices already join them."
        }
      </span>
    </div>
    <button
      class="ghost icon small"
      aria-label="Clear the choice of {wording.periods(pick.periods)} at {names}"
      data-tip="Clear"
      on.click={workspace.clear_pick(idle.position)}
    >
      <Icon name={icons.x}/>
    </button>
  </div>
}
