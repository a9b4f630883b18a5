// Which form is open, how a form is saved or refused, and the parts that the forms share.
import icons { Icon }
import widgets/dialog
import ./bill_form { BillForm, NewBillForm }
import ./bills { Bill }
import ./books { Refusal }
import ./cash { Cash }
import ./cash_form { CashForm }
import ./customer_form { CustomerForm }
import ./customers { Customer, Expected }
import ./invoice_form { InvoiceForm }
import ./state
import ./typed { Problem, TypedEntry }
import ./wording { refusal_sentence }

// A form that edits something holds it as it was when the form was opened.
pub type Form =
  | cash(Cash)
  | new_bill
  | bill(Bill)
  | invoice(Expected?)
  | call(Expected)  // The invoice's form, opened at what its customer has said.
  | customer(Customer?)

var current: Form? = none
var problem: Text? = none

pub fn open(form: Form) { (@current, @problem) = (form, none) }

fn close() { @current = none }

// Another tab may have changed what the form was opened on. After Undo there, or a copy, its id
// may even be something else's.
live is_out_of_date = match @current {
  some(:cash(cash)) => state.books.cash != cash
  some(:bill(bill)) => not state.books.bills.has(bill)
  some(:customer(some(customer))) => not state.books.customers.has(customer)
  some(:invoice(some(owed)) | :call(owed)) => not state.books.customers.any(
    one => one.name == owed.customer and one.invoices.has(owed.invoice)
  )
  none | some(:new_bill | :invoice(none) | :customer(none)) => false
}

// Every button that changes the books from a form goes through here. The form closes if `work`
// succeeds. To refuse, `work` fails, and the form stays open and says why.
pub fn submit(work: fn() fails Problem | Refusal) {
  if @is_out_of_date {
    @problem = "This has changed since you opened it. Cancel, and open it again."
    return
  }

  work() catch failure {
    @problem = match failure {
      Problem(typed) => typed.message
      Refusal(refusal) => refusal_sentence(refusal, state.today)
    }

    return
  }

  close()
}

pub view Editor() {
  form = @current else return

  match form {
    :cash(existing) => <CashForm existing={existing}/>
    :new_bill => <NewBillForm/>
    :bill(bill) => <BillForm key={bill.id} bill={bill}/>
    :invoice(existing) => <InvoiceForm key={existing?.invoice.id} existing={existing}/>
    :call(owed) => <InvoiceForm key={owed.invoice.id} existing={owed} is_for_call={true}/>
    :customer(existing) => <CustomerForm key={existing?.id} existing={existing}/>
  }
}

// A stray tap outside doesn't close it, since that would lose what's been typed.
pub view FormDialog(title: Str, can_delete: Bool = false, on.save, on.delete, children: view()) {
  <dialog.AlertDialog class="form-dialog" aria-label={title} on.close={close()}>
    <form on.submit={on.save()}>
      <h2>{title}</h2>
      children()
      <footer>
        if @problem is some(message) { <p class="alert danger" role="alert">{message}</p> }
        if can_delete {
          <button type="button" class="ghost delete" on.click={on.delete()}>
            <Icon name={icons.trash_2}/>"Delete"
          </button>
        }
        <button type="button" on.click={close()}>"Cancel"</button>
        <button class="primary">"Save"</button>
      </footer>
    </form>
  </dialog.AlertDialog>
}

pub view EntryFields(edit entry: TypedEntry, example: Str, is_date_fixed: Bool = false) {
  <label>
    "What it’s for"
    <input value={edit @entry.name} placeholder={example} maxlength="60" autocapitalize="none"/>
  </label>
  <div class="pair">
    <label>"Amount in £" <input inputmode="decimal" value={edit @entry.amount}/></label>
    <label>"Due date" <input type="date" disabled={is_date_fixed} value={edit @entry.due}/></label>
  </div>
}

pub view AddButton(label: Str, form: Form) {
  <button class="ghost add" on.click={open(form)}><Icon name={icons.plus}/>{label}</button>
}
