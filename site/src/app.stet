import widgets/dialog
import widgets/shortcuts
import widgets/tabs
import widgets/toasts
import widgets/tooltips
import ./browser_storage
import ./desk
import ./views/flow { Flow }
import ./views/inspector { Inspector }
import ./views/items_table { ItemsTable }
import ./views/letter { StatementScreen }
import ./views/summary { Summary }
import ./views/top_bar { TopBar }
import ./views/workbench { Workbench }

// A change goes through `apply_edit`, which has to keep the order of stages and the payments,
// unless its job is to change one of those or to open another claim.
claim never uses desk.change_undoably except [
  desk.apply_edit,
  desk.set_order,
  desk.record,
  desk.remove_latest_payment,
  desk.open,
]

// Nothing is written to the browser but a change that can be undone, an Undo or a Redo, so no code
// can save a claim behind the desk's back. The one exception is `drop_old_copies`, whose own claims
// say that it only removes old copies.
claim never uses Storage.set except [
  desk.change_undoably,
  desk.undo_change,
  desk.redo_change,
  browser_storage.drop_old_copies,
]

table Screen | title: Str {
  outline    | "Outline"
  flow       | "Flow"
  items      | "Items"
  statement  | "Statement"
}

type Shortcut = undo | redo

view Page() {
  var screen = Screen.outline
  var listener = shortcuts.Listener()
  live commands = [
    shortcuts.Command { id: Shortcut.undo, label: "Undo", keys: "mod+z" },
    shortcuts.Command { id: Shortcut.redo, label: "Redo", keys: "mod+shift+z" },
  ]

  fn run(shortcut: Shortcut) {
    match shortcut {
      :undo => desk.undo_change()
      :redo => desk.redo_change()
    }
  }

  <div
    class="app"
    on.keydown={if @listener.press(event, @commands) is some(shortcut) { run(shortcut) }}
  >
    <TopBar>
      <tabs.Tabs
        id="screens"
        aria-label="Views"
        items={Screen.all}
        selected={@screen}
        on.select={@screen = value}
      >
        view label(choice) { {choice.title} }
      </tabs.Tabs>
    </TopBar>
    <main>
      if browser_storage.is_unreadable {
        <p class="alert warning" role="alert">
          "The claim that this browser had saved couldn't be read, so this is the sample."
        </p>
      }
      <Summary/>
      <tabs.Panel id="screens" class="screen">
        match @screen {
          :outline => <Workbench/>
          :flow => <WithDetails><Flow/></WithDetails>
          :items => <WithDetails><ItemsTable/></WithDetails>
          :statement => <StatementScreen/>
        }
      </tabs.Panel>
    </main>
    <tooltips.Tooltips/>
    <toasts.ToastList/>
    <dialog.ConfirmDialog/>
  </div>
}

view WithDetails(children: view()) {
  <div class="with-details">
    children()
    <Inspector key={desk.selected.id} entry={desk.selected}/>
  </div>
}
