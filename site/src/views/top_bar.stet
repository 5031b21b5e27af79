import icons { Icon }
import ../desk
import ./file_actions { FileActions }

pub view TopBar(children: view()) {
  <header class="top-bar">
    <svg class="mark" viewBox="0 0 32 32" aria-hidden="true">
      <path d="M3 29V16a13 13 0 0 1 26 0v13"/>
      <path d="M8.5 29V18a7.5 7.5 0 0 1 15 0v11"/>
      <path d="M14 29v-9a2 2 0 0 1 4 0v9"/>
    </svg>
    <h1>"Limits Within Limits"</h1>
    children()
    <div class="row end">
      <button
        class="ghost icon"
        aria-label="Undo"
        data-tip="Undo"
        disabled={not desk.can_undo}
        on.click={desk.undo_change()}
      >
        <Icon name={icons.undo_2}/>
      </button>
      <button
        class="ghost icon"
        aria-label="Redo"
        data-tip="Redo"
        disabled={not desk.can_redo}
        on.click={desk.redo_change()}
      >
        <Icon name={icons.redo_2}/>
      </button>
      <FileActions/>
    </div>
  </header>
}
