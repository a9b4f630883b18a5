// A cash planner that shows which bills clash when customers pay as late as they're known to.
import icons { Icon }
import widgets/shortcuts { Command }
import widgets/toasts
import widgets/tooltips
import ./cash_form { CashButton }
import ./editor { Editor }
import ./plan { Plan }
import ./state

type Shortcut = undo | redo

const commands = [
  Command { id: Shortcut.undo, label: "Undo", keys: "mod+z" },
  Command { id: Shortcut.redo, label: "Redo", keys: "mod+shift+z" },
]

view Page() {
  var listener = shortcuts.Listener()

  fn press(event: KeyEvent) {
    match @listener.press(event, commands) else return {
      :undo => state.undo_change()
      :redo => state.redo_change()
    }
  }

  <div class="page light" on.keydown={press(event)}>
    <header class="masthead">
      <h1>"Bills Against Late Payers"</h1>
      <CashButton/>
      <UndoButtons/>
    </header>
    <main><Plan/></main>
    <Editor/>
    <toasts.ToastList/>
    <tooltips.Tooltips/>
  </div>
}

view UndoButtons() {
  <div class="undo-buttons">
    <button
      class="ghost icon"
      aria-label="Undo"
      data-tip="Undo"
      disabled={not state.can_undo}
      on.click={state.undo_change()}
    >
      <Icon name={icons.undo_2}/>
    </button>
    <button
      class="ghost icon"
      aria-label="Redo"
      data-tip="Redo"
      disabled={not state.can_redo}
      on.click={state.redo_change()}
    >
      <Icon name={icons.redo_2}/>
    </button>
  </div>
}
