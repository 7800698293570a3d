// Price Series Splicer joins fragments of price indexes into one series, and shows every seam.
import widgets/dialog
import widgets/shortcuts { Command }
import widgets/toasts
import widgets/tooltips
import ./views/link_editor { LinkEditor }
import ./views/fragment_list { FragmentList }
import ./views/pick_editor { PickEditor }
import ./views/result { Result }
import ./views/steps { Steps }
import ./views/top_bar { TopBar }
import ./workspace

type Shortcut = undo | redo

view Page() {
  var listener = shortcuts.Listener()
  live commands = [
    Command { id: Shortcut.undo, label: "Undo", keys: "mod+z" },
    Command { id: Shortcut.redo, label: "Redo", keys: "mod+shift+z" },
  ]

  <div
    class="app"
    on.keydown={
      shortcut = @listener.press(event, @commands) else return
      match shortcut {
        :undo => workspace.undo_change()
        :redo => workspace.redo_change()
      }
    }
  >
    <TopBar/>
    <aside class="pipeline" aria-label="Fragments and steps">
      <FragmentList/>
      <Steps/>
    </aside>
    <Result/>
    <LinkEditor/>
    <PickEditor/>
    <dialog.ConfirmDialog/>
    <toasts.ToastList/>
    <tooltips.Tooltips/>
  </div>
}
