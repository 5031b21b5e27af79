import widgets/shortcuts
import widgets/toasts
import widgets/tooltips
import ./desk
import ./views/summary { Summary }
import ./views/top_bar { TopBar }
import ./views/workbench { Workbench }

type Shortcut = undo | redo

view Page() {
  var listener = shortcuts.Listener()
  live commands = [
    shortcuts.Command { id: Shortcut.undo, label: "Undo", keys: "mod+z" },
    shortcuts.Command { id: Shortcut.redo, label: "Redo", keys: "mod+shift+z" },
  ]

  fn run(shortcut: Shortcut) {
    match shortcut {
      :undo => desk.undo_change()
      :redo => desk.redo_change()
    }
  }

  <div
    class="app"
    on.keydown={if @listener.press(event, @commands) is some(shortcut) { run(shortcut) }}
  >
    <TopBar/>
    <main>
      <Summary/>
      <Workbench/>
    </main>
    <tooltips.Tooltips/>
    <toasts.ToastList/>
  </div>
}
