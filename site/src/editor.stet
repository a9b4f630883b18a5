// Which form is open, and the parts that the forms share.
import icons { Icon }
import widgets/dialog
import ./bill_form { BillForm, NewBillForm }
import ./bills { Bill }
import ./cash { Cash }
import ./cash_form { CashForm }
import ./customer_form { CustomerForm }
import ./customers { Customer, Expected }
import ./invoice_form { InvoiceForm }
import ./state
import ./typed { TypedEntry }

// A form that edits something holds it as it was when the form was opened.
pub type Form =
  | cash(Cash)
  | new_bill
  | bill(Bill)
  | invoice(Expected?)
  | call(Expected)  // The invoice's form, opened at what its customer has said.
  | customer(Customer?)

var current: Form? = none
var problem: Text? = none

pub fn open(form: Form) { (@current, @problem) = (form, none) }

pub fn close() { @current = none }

pub fn refuse(message: Str) { @problem = message }

// Another tab may have changed what the form was opened on. After Undo there, or a copy, its id
// may even be something else's.
live is_out_of_date = match @current {
  some(:cash(cash)) => state.books.cash != cash
  some(:bill(bill)) => not state.books.bills.has(bill)
  some(:customer(some(customer))) => not state.books.customers.has(customer)
  some(:invoice(some(owed)) | :call(owed)) => not state.books.customers.any(
    one => one.name == owed.customer and one.invoices.has(owed.invoice)
  )
  none | some(:new_bill | :invoice(none) | :customer(none)) => false
}

pub fn may_go_ahead() -> Bool {
  if @is_out_of_date {
    refuse("This has changed since you opened it. Cancel, and open it again.")
  }

  not @is_out_of_date
}

pub view Editor() {
  form = @current else return

  match form {
    :cash(existing) => <CashForm existing={existing}/>
    :new_bill => <NewBillForm/>
    :bill(bill) => <BillForm key={bill.id} bill={bill}/>
    :invoice(existing) => <InvoiceForm key={existing?.invoice.id} existing={existing}/>
    :call(owed) => <InvoiceForm key={owed.invoice.id} existing={owed} is_for_call={true}/>
    :customer(existing) => <CustomerForm key={existing?.id} existing={existing}/>
  }
}

// A stray tap outside doesn't close it, since that would lose what's been typed.
pub view FormDialog(title: Str, can_delete: Bool = false, on.save, on.delete, children: view()) {
  <dialog.AlertDialog class="form-dialog" aria-label={title} on.close={close()}>
    <form on.submit={if may_go_ahead() { on.save() }}>
      <h2>{title}</h2>
      children()
      <footer>
        if @problem is some(message) { <p class="alert danger" role="alert">{message}</p> }
        if can_delete {
          <button type="button" class="ghost delete" on.click={if may_go_ahead() { on.delete() }}>
            <Icon name={icons.trash_2}/>"Delete"
          </button>
        }
        <button type="button" on.click={close()}>"Cancel"</button>
        <button class="primary">"Save"</button>
      </footer>
    </form>
  </dialog.AlertDialog>
}

pub view EntryFields(edit entry: TypedEntry, example: Str, is_date_fixed: Bool = false) {
  <label>
    "What it’s for"
    <input value={edit @entry.name} placeholder={example} maxlength="60" autocapitalize="none"/>
  </label>
  <div class="pair">
    <label>"Amount in £" <input inputmode="decimal" value={edit @entry.amount}/></label>
    <label>"Due date" <input type="date" disabled={is_date_fixed} value={edit @entry.due}/></label>
  </div>
}

pub view AddButton(label: Str, form: Form) {
  <button class="ghost add" on.click={open(form)}><Icon name={icons.plus}/>{label}</button>
}
