// The main column: the study's title and its series, or else how to get one.
import icons { Icon }
import ../example { example_study }
import ../study { Study }
import ../workspace
import ./chart { Chart }
import ./details { Details }
import ./fragment_list { paste_fragment }
import ./headline { Headline }
import ./top_bar

const example_title = example_study().title

pub view Result() {
  <main class="result">
    if workspace.is_unreadable {
      <p class="alert warning" role="alert">
        "The study that this browser had saved couldn’t be read, so this is the example."
      </p>
    }
    <div class="row study-title">
      <input
        aria-label="Title of the study"
        placeholder="Name this study"
        value={workspace.study.title}
        on.change={workspace.change(study => study.title = copy value)}
      />
      if workspace.study.title == example_title {
        <button class="link" on.click={top_bar.start_over(Study())}>"Start your own"</button>
      }
    </div>
    if not workspace.series.points.is_empty() {
      <Headline/>
      <Chart/>
      <Details/>
    } else if workspace.sources.is_empty() {
      <Welcome/>
    } else if not workspace.ticked_sources.is_empty() {
      <p class="empty">"The ticked fragments’ figures can’t be used. Edit one to see why."</p>
    } else {
      <p class="empty">"No fragment is in use. Tick one to see the series."</p>
    }
  </main>
}

view Welcome() {
  <div class="empty welcome">
    <Icon name={icons.spline}/>
    <h2>"Make one series out of many reports"</h2>
    <p>
      "Paste price indexes, whatever their base years, and whether they’re monthly, quarterly or yearly. Each is scaled through its overlap with the next, and every seam stays in view. Nothing leaves this browser."
    </p>
    <div class="row">
      <button class="primary" on.click={paste_fragment()}>"Paste the first fragment"</button>
      <button on.click={top_bar.start_over(example_study())}>"See an example"</button>
    </div>
  </div>
}
