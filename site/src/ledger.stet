// The parts that the lists of bills, invoices and customers share.
import icons { Icon }
import ./editor { AddButton, Form }

pub view Ledger(summary: Str, add_label: Str, form: Form, children: view()) {
  <section class="panel ledger">
    <header>
      <h2>{summary}</h2>
      <AddButton label={add_label} form={form}/>
    </header>
    children()
  </section>
}

pub view RowButtons(name: Str, form: Form, children: view()) {
  <div class="row-buttons">
    children()
    <button class="ghost icon" aria-label="Edit {name}" on.click={editor.open(form)}>
      <Icon name={icons.pencil}/>
    </button>
  </div>
}
