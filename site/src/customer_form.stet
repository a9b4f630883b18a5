// The form for a customer, and how late they've paid.
import widgets/toasts
import ./customers { Customer, parse_history }
import ./editor { FormDialog, submit }
import ./state
import ./typed { Problem, read_name }
import ./wording { write_off_sentence }

pub view CustomerForm(existing: Customer?) {
  var typed_name = existing?.name else ""
  var typed_phone = existing?.phone else ""
  var typed_history = (existing?.history else []).map(late => "{late}").join(", ")
  var clears_write_off = false

  fn save(id: Int?, is_clearing: Bool) {
    name = read_name(@typed_name, "Give the customer a name.")
    phone: Text = @typed_phone.trim()
    history = parse_history(@typed_history)
      else fail Problem { message: "Give whole numbers of days, such as 0, 6, 14." }
    state.change(books => match id {
      some(known) => {
        books.revise_customer(known, name, phone, history)
        if is_clearing { books.clear_write_off(known) }
      }
      none => _ = books.add_customer(name, phone, history)
    })
  }

  fn delete() {
    customer = existing else return
    state.change(books => books.remove_customer(customer.id))
    toasts.show(
      "Deleted {customer.name}, with {customer.invoices.size.with_noun("unpaid invoice", "unpaid invoices")}."
    )
  }

  <FormDialog
    title={if existing is none { "New customer" } else { "Edit customer" }}
    can_delete={existing is not none}
    on.save={submit(() => save(existing?.id, @clears_write_off))}
    on.delete={submit(() => delete())}
  >
    <label>"Name" <input maxlength="60" value={edit @typed_name}/></label>
    <label>"Phone" <input type="tel" maxlength="30" value={edit @typed_phone}/></label>
    <label>
      "Days late"
      <input
        aria-label="Days late"
        aria-describedby="history-hint"
        placeholder="0, 6, 14"
        value={edit @typed_history}
      />
      <small id="history-hint">
        "A number for each invoice that they’ve paid, with 0 for on time."
      </small>
    </label>
    if existing?.written_off is some(late) {
      <label>
        <input
          type="checkbox"
          aria-label="Clear the write-off"
          aria-describedby="write-off"
          checked={edit @clears_write_off}
        />
        "Clear the write-off"
        <small id="write-off">{write_off_sentence(late)}</small>
      </label>
    }
  </FormDialog>
}
