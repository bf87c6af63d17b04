import extra/panes { Pane, Panes }
import widgets/dialog
import widgets/shortcuts
import widgets/toasts
import widgets/tooltips
import ./editor/sidebar { Sidebar }
import ./editor/top_bar { TopBar }
import ./editor/wall_view { WallView }
import ./state

type Shortcut = undo | redo

const commands: List<shortcuts.Command<Shortcut>> = [
  shortcuts.Command { id: Shortcut.undo, label: "Undo", keys: "mod+z" },
  shortcuts.Command { id: Shortcut.redo, label: "Redo", keys: "mod+shift+z" },
]

const layout = [Pane { label: "Plan", size: 390, least: 340 }, Pane { label: "Wall", least: 360 }]

view Page() {
  var keys = shortcuts.Listener()

  <div
    class="app"
    on.keydown={match @keys.press(event, commands) {
      some(:undo) => state.undo_change()
      some(:redo) => state.redo_change()
      none => {}
    }}
  >
    <TopBar/>
    <main>
      // On a narrow screen, style.css stacks the panes. Drawing them afresh would lose what's
      // typed.
      <Panes panes={layout}>
        view pane(index) {
          if index == 0 { <Sidebar/> } else { <WallView/> }
        }
      </Panes>
    </main>
    <dialog.ConfirmDialog/>
    <toasts.ToastList/>
    <tooltips.Tooltips/>
  </div>
}
