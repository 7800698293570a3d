import icons { Icon }
import widgets/dialog
import widgets/toasts
import widgets/tooltips
import ./views/bridge_editor { BridgeEditor }
import ./views/chart { Chart }
import ./views/details { Details }
import ./views/fragment_list { FragmentList }
import ./views/headline { Headline }
import ./views/steps { Steps }

view Page() {
  <div class="app">
    <header class="top-bar">
      <h1><Icon name={icons.spline}/>"Price Series Splicer"</h1>
    </header>
    <aside class="pipeline" aria-label="Fragments and steps">
      <FragmentList/>
      <Steps/>
    </aside>
    <main class="result">
      <Headline/>
      <Chart/>
      <Details/>
    </main>
    <BridgeEditor/>
    <dialog.ConfirmDialog/>
    <toasts.ToastList/>
    <tooltips.Tooltips/>
  </div>
}
