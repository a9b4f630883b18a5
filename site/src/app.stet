// A cash planner that shows which bills clash when customers pay as late as they're known to.
import icons { Icon }
import widgets/dialog
import widgets/shortcuts { Command }
import widgets/tabs
import widgets/toasts
import widgets/tooltips
import ./bills_table { BillsTable }
import ./customers_table { CustomersTable }
import ./history { Direction }
import ./invoices_table { InvoicesTable }
import ./cash_form { CashButton }
import ./editor { Editor }
import ./keeping { ExampleNote, Keeping, UnreadableWarning, UnsavedWarning }
import ./plan { Plan }
import ./state

// Starting empty, the example and a copy all go through replace_books, and have to ask first.
claim before state.replace_books(_) { dialog.confirm returned true }

table Screen | label: Str {
  plan       | "Plan"
  bills      | "Bills"
  invoices   | "Invoices"
  customers  | "Customers"
}

const commands = [
  Command { id: Direction.undo, label: "Undo", keys: "mod+z" },
  Command { id: Direction.redo, label: "Redo", keys: "mod+shift+z" },
]

view Page() {
  var screen = Screen.plan
  var listener = shortcuts.Listener()

  // A slide would never hear its finger lift once the chart had gone.
  fn show(chosen: Screen) {
    state.cancel_slide()
    @screen = chosen
  }

  fn press(event: KeyEvent) {
    if @listener.press(event, commands) is some(direction) { state.retrace(direction) }
  }

  <div class="page light" on.keydown={press(event)}>
    <header class="masthead">
      <div class="title"><h1>"Bills Against Late Payers"</h1><ExampleNote/></div>
      <tabs.Tabs
        id="screens"
        aria-label="Screens"
        items={Screen.all}
        selected={@screen}
        on.select={show(value)}
      >
        view label(choice) { {choice.label} }
      </tabs.Tabs>
      <CashButton/>
      <UndoButtons/>
    </header>
    <main>
      <UnsavedWarning/>
      <UnreadableWarning/>
      <tabs.Panel id="screens">
        match @screen {
          :plan => <Plan/>
          :bills => <BillsTable/>
          :invoices => <InvoicesTable/>
          :customers => <CustomersTable/>
        }
      </tabs.Panel>
    </main>
    <Keeping/>
    <Editor/>
    <dialog.ConfirmDialog/>
    <toasts.ToastList/>
    <tooltips.Tooltips/>
  </div>
}

view UndoButtons() {
  <div class="undo-buttons">
    <button
      class="ghost icon"
      aria-label="Undo"
      data-tip="Undo"
      disabled={not state.can_undo}
      on.click={state.retrace(:undo)}
    >
      <Icon name={icons.undo_2}/>
    </button>
    <button
      class="ghost icon"
      aria-label="Redo"
      data-tip="Redo"
      disabled={not state.can_redo}
      on.click={state.retrace(:redo)}
    >
      <Icon name={icons.redo_2}/>
    </button>
  </div>
}
