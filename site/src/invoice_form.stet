// The form that adds an invoice, or edits one.
import text_search
import widgets/combobox
import widgets/toasts
import ./books { Refusal }
import ./customers { Expected }
import ./days { date_of }
import ./editor { EntryFields, FormDialog }
import ./money { figures, pounds }
import ./state
import ./typed { Problem, TypedEntry, read_name }
import ./wording { habit, no_habit }

const usual_terms_in_days = 14

fn first_draft(existing: Expected?) -> TypedEntry {
  invoice = existing?.invoice
    else return TypedEntry { due: date_of(state.today + usual_terms_in_days) }
  TypedEntry { name: invoice.job, amount: figures(invoice.whole()), due: date_of(invoice.due) }
}

fn explain(refusal: Refusal) -> Text {
  match refusal {
    :not_above_paid(paid) => "The amount has to be more than the {pounds(paid)} that’s been paid."
    :more_than_left(left) => "That payment is more than the {pounds(left)} that’s left."
    :future_payment => "A payment can’t be dated after today."
  }
}

pub view InvoiceForm(existing: Expected?) {
  var customer = existing?.customer else ""
  var draft = first_draft(existing)

  fn save(id: Int?) {
    name = read_name(@customer, "Say who owes it.")
    entry = @draft.to_entry()
    state.change(books => match id {
      some(known) => _ = books.revise_invoice(known, name, entry)
      none => books.add_invoice(name, entry)
    }) catch refusal {
      fail Problem { message: explain(refusal) }
    }

    editor.close()
  }

  fn delete() {
    invoice = existing?.invoice else return
    state.change(books => books.remove_invoice(invoice.id))
    toasts.show("Deleted “{invoice.job}”.")
    editor.close()
  }

  fn write_off() {
    invoice = existing?.invoice else return
    today = state.today
    state.change(books => books.write_off_invoice(invoice.id, today))
    toasts.show("Wrote off “{invoice.job}”.")
    editor.close()
  }

  <FormDialog
    title={if existing is none { "New invoice" } else { "Edit invoice" }}
    can_delete={existing is not none}
    on.save={save(existing?.invoice.id) catch problem { editor.refuse(problem.message) }}
    on.delete={delete()}
  >
    <CustomerField name={edit @customer}/>
    <EntryFields entry={edit @draft} example="orchard job"/>
    if existing is some(owed) and owed.invoice.is_overdue(state.today) {
      <WriteOffButton on.write_off={if editor.may_go_ahead() { write_off() }}/>
    }
  </FormDialog>
}

view WriteOffButton(on.write_off) {
  <div class="stack" style.--gap="0.35rem">
    <button type="button" aria-describedby="write-off-hint" on.click={on.write_off()}>
      "Write off"
    </button>
    <small id="write-off-hint">
      "For a debt that won’t be paid. Unlike Delete, it remembers how late they were."
    </small>
  </div>
}

view CustomerField(edit name: Text) {
  live names = state.books.customers.map(customer => customer.name)

  <div class="stack" style.--gap="0.35rem">
    <label for="customer">"Customer"</label>
    <combobox.Combobox
      id="customer"
      aria-describedby="habit"
      maxlength="60"
      text={@name}
      options={@names.filter(one => text_search.contains(one, @name))}
      no_options=""
      on.input={@name = value}
      on.pick={@name = value}
    >
      view row(one) { {one} }
    </combobox.Combobox>
    <small id="habit">
      if state.books.customer_named(@name.trim()) is some(customer) {
        {habit(customer, state.today)}
      } else if @name.is_blank() {
        "Pick a customer, or type a new name."
      } else {
        {no_habit}
      }
    </small>
  </div>
}
