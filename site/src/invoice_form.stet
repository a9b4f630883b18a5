// The form that adds an invoice, or edits one.
import text_search
import widgets/combobox
import widgets/toasts
import ./books { Entry }
import ./customers { Expected }
import ./days { date_of }
import ./editor { EntryFields, FormDialog, submit }
import ./money { figures }
import ./names { plain_name }
import ./news_fields { NewsFields, first_news }
import ./paying { announce_payment }
import ./state
import ./typed { TypedEntry, TypedNews, read_name }
import ./wording { habit, no_habit }

const usual_terms_in_days = 14

fn first_draft(existing: Expected?) -> TypedEntry {
  invoice = existing?.invoice
    else return TypedEntry { due: date_of(state.today + usual_terms_in_days) }
  TypedEntry { name: invoice.job, amount: figures(invoice.whole()), due: date_of(invoice.due) }
}

// Saves the whole form as one change, so a payment goes by whatever was corrected along with it.
fn revise(owed: Expected, customer: Str, entry: Entry, news: TypedNews) {
  (invoice, today) = (owed.invoice, state.today)
  (payment, promised) = (news.to_payment(), news.to_promise())

  // An edited invoice goes after its customer's others, which news alone shouldn't make it do.
  is_edited = customer != owed.customer
    or entry != Entry { name: invoice.job, amount: invoice.whole(), due: invoice.due }

  before = copy state.books.cash
  state.change(books => {
    id = if is_edited { books.revise_invoice(invoice.id, customer, entry) } else { invoice.id }
    books.set_promise(id, promised, today)
    books.set_dispute(id, news.is_disputed)
    if payment is some(paid) { books.record_payment(id, paid, today) }
  })

  if payment is some(paid) { announce_payment(paid.amount, customer, before) }
}

pub view InvoiceForm(existing: Expected?, is_for_call: Bool = false) {
  var customer = existing?.customer else ""
  var draft = first_draft(existing)
  var news = existing.map(owed => first_news(owed.invoice)) else TypedNews {}

  fn save() {
    name = read_name(@customer, "Say who owes it.")
    entry = @draft.to_entry()
    match existing {
      some(owed) => revise(owed, name, entry, @news)
      none => state.change(books => books.add_invoice(name, entry))
    }
  }

  fn delete() {
    invoice = existing?.invoice else return
    state.change(books => books.remove_invoice(invoice.id))
    toasts.show("Deleted “{invoice.job}”.")
  }

  fn write_off() {
    invoice = existing?.invoice else return
    today = state.today
    state.change(books => books.write_off_invoice(invoice.id, today))
    toasts.show("Wrote off “{invoice.job}”.")
  }

  <FormDialog
    title={if existing is none { "New invoice" } else { "Edit invoice" }}
    can_delete={existing is not none}
    on.save={submit(() => save())}
    on.delete={submit(() => delete())}
  >
    <CustomerField
      name={edit @customer}
      owed_by={
        if existing is some(owed) { state.books.customer_owing(owed.invoice.id)?.id } else { none }
      }
    />
    <EntryFields entry={edit @draft} example="orchard job"/>
    if existing?.invoice is some(invoice) {
      <NewsFields invoice={invoice} news={edit @news} autofocus={is_for_call}/>
      if invoice.is_overdue(state.today) {
        <WriteOffButton
          is_disputed={invoice.is_disputed}
          has_unsaved_news={@news.is_paying or @news.is_disputed != invoice.is_disputed}
          on.write_off={submit(() => write_off())}
        />
      }
    }
  </FormDialog>
}

// A write-off goes by the saved invoice, so it would miss a payment or a dispute that isn't saved.
view WriteOffButton(is_disputed: Bool, has_unsaved_news: Bool, on.write_off) {
  <div class="stack" style.--gap="0.35rem">
    <button
      type="button"
      aria-describedby="write-off-hint"
      disabled={has_unsaved_news}
      on.click={on.write_off()}
    >
      "Write off"
    </button>
    <small id="write-off-hint">
      if has_unsaved_news {
        "Save first, and then write off what’s left."
      } else if is_disputed {
        "For a debt that won’t be paid. It’s in dispute, so it won’t count against them."
      } else {
        "For a debt that won’t be paid. Unlike Delete, it remembers how late they were."
      }
    </small>
  </div>
}

view CustomerField(edit name: Text, owed_by: Int?) {
  live names = state.books.customers.map(customer => customer.name)

  <div class="stack" style.--gap="0.35rem">
    <label for="customer">"Customer"</label>
    <combobox.Combobox
      id="customer"
      aria-describedby="habit"
      maxlength="60"
      text={@name}
      options={@names.filter(one => text_search.contains(plain_name(one), plain_name(@name)))}
      no_options=""
      on.input={@name = value}
      on.pick={@name = value}
    >
      view row(one) { {one} }
    </combobox.Combobox>
    <small id="habit">
      if state.books.customer_named(@name, owed_by: owed_by) is some(customer) {
        {habit(customer, state.today)}
      } else if @name.is_blank() {
        "Pick a customer, or type a new name."
      } else {
        {no_habit}
      }
    </small>
  </div>
}
