// A card for each seam, with a close look at the two sides and what was done to join them.
import ../chart/closeup { closeup }
import ../joins { Join }
import ../overlap { shared_periods }
import ../seam_notes
import ../seams { Seam, joins_without_seams, published_period }
import ../unused { unused_overlaps }
import ../unused_notes
import ../workspace
import ./link_editor { change_link, supply_link }
import ./pick_editor { ChoosePeriods }
import ./source_name { SourceName }

pub view SeamList() {
  live hidden_joins = joins_without_seams(workspace.series, workspace.seams)
  live unused = unused_overlaps(workspace.series)

  if workspace.seams.is_empty() {
    <p class="muted">"There are no seams, since the whole series comes from one source."</p>
  }
  <ol class="seams">
    for seam in workspace.seams key seam.number { <SeamCard seam={seam}/> }
  </ol>
  if not @hidden_joins.is_empty() {
    <h3>"Links that scale a fragment without making a seam"</h3>
    <ul class="seams">
      for join in @hidden_joins key (join.earlier, join.later) { <JoinCard join={join}/> }
    </ul>
  }
  if not @unused.shown.is_empty() {
    <section class="unused-overlaps">
      <h3>{unused_notes.title}</h3>
      <p class="muted">
        "These fragments were already joined through others. Once they’re scaled, they still disagree."
      </p>
      <ul>
        for index, line in unused_notes.lines_of(@unused, workspace.series, workspace.study)
            key index {
          <li>
            <span>{line}</span>
            if @unused.shown.get(index) is some(it) {
              <ChoosePeriods earlier={it.overlap.earlier} later={it.overlap.later}/>
            }
          </li>
        }
      </ul>
    </section>
  }
}

view SeamCard(seam: Seam) {
  series = workspace.series

  <li id="seam-{seam.number}" class="seam" class.apart={seam.kind is :apart} tabindex="-1">
    <header>
      <span class="pin">"{seam.number}"</span>
      <h3>
        "{seam_notes.title_of(seam)} "
        <small>"at {published_period(series, seam.after).label()}"</small>
      </h3>
    </header>
    <Handover from={seam.before.reading.source} to={seam.after.reading.source}/>
    <Closeup seam={seam}/>
    <p class="explanation">{seam_notes.explain_seam(seam, series, workspace.study)}</p>
    if seam.kind is :apart {
      <button class="small" on.click={supply_link(seam)}>"Supply a link"</button>
    } else if seam.kind is :joined(Join { basis: :supplied(link), .. }) {
      <button class="small" on.click={change_link(workspace.as_supplied(link))}>
        "Change the link"
      </button>
    } else if seam.kind is :joined(join) {
      <OwnPeriods join={join}/>
    } else if seam.kind is :indirect {
      (a, b) = (seam.before.strand, seam.after.strand)
      if not shared_periods(series.strands[a], series.strands[b]).is_empty() {
        <ChoosePeriods earlier={min(a, b)} later={max(a, b)}/>
      }
    }
  </li>
}

view JoinCard(join: Join) {
  series = workspace.series

  <li class="seam">
    <h3>{seam_notes.join_title(join)}</h3>
    <Handover
      from={seam_notes.strand_source(series, join.earlier)}
      to={seam_notes.strand_source(series, join.later)}
    />
    <p class="explanation">{seam_notes.explain_join(join, series, workspace.study)}</p>
    <OwnPeriods join={join}/>
  </li>
}

view OwnPeriods(join: Join) {
  :overlap(shared, pick) = join.basis else return
  names = seam_notes.pair_name(join.earlier, join.later, workspace.series, workspace.study)

  if pick is some(hers) and seam_notes.explain_lost_periods(shared, hers) is some(lost) {
    <p class="warning">{lost}</p>
  }
  <div class="row">
    <ChoosePeriods earlier={join.earlier} later={join.later}/>
    if pick is some(hers) {
      <button
        class="ghost small"
        aria-label="Clear the choice at {names}"
        on.click={workspace.clear_pick(workspace.position_of(hers))}
      >
        "Clear the choice"
      </button>
    }
  </div>
}

view Handover(from: Int, to: Int) {
  <p class="handover"><SourceName id={from}/><span class="muted">"→"</span><SourceName id={to}/></p>
}

view Closeup(seam: Seam) {
  live close = closeup(workspace.series, seam, workspace.choices.method)

  <svg class="sketch" viewBox="0 0 100 100" preserveAspectRatio="none" aria-hidden="true">
    for index, band in @close.bands key index {
      <rect x={band.from} width={band.to - band.from} height="100"/>
    }
    <path class="seam-line" d="M{@close.seam_at} 0V100"/>
    for line in @close.lines key line.source {
      <path class="color-{workspace.color_of(line.source)}" d={line.path}/>
    }
  </svg>
}
