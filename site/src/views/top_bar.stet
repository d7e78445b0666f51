// The page's name, and the buttons that act on the whole project.
import icons { Icon }
import ../state
import ./project_actions { ProjectButtons }

pub view TopBar() {
  <header class="top-bar screen-only">
    <img src="/logo.svg" alt="" width="30" height="30"/>
    <h1>"Punchlist"</h1>
    <p>"Check your board game before you ask factories for a price"</p>
    <div class="tools">
      <ProjectButtons/>
      <button
        class="ghost icon"
        aria-label="Undo last change"
        data-tip="Undo"
        disabled={not state.can_undo}
        on.click={state.undo()}
      >
        <Icon name={icons.undo_2}/>
      </button>
      <button
        class="ghost icon"
        aria-label="Redo"
        data-tip="Redo"
        disabled={not state.can_redo}
        on.click={state.redo()}
      >
        <Icon name={icons.redo_2}/>
      </button>
    </div>
  </header>
}
