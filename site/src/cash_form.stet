// The money in hand, and the form that corrects it and sets the share for tax.
import icons { Icon }
import ./cash { Cash }
import ./editor { FormDialog, submit }
import ./money { figures, pounds }
import ./state
import ./typed { read_cash }

pub view CashButton() {
  <button class="plain cash" on.click={editor.open(:cash(state.books.cash))}>
    <span><b>{pounds(state.books.cash.spending)}</b> " to spend"</span> " "
    <span><b>{pounds(state.books.cash.tax_pot)}</b> " in the tax pot"</span>
    <Icon name={icons.pencil}/>
  </button>
}

pub view CashForm(existing: Cash) {
  var spending = figures(existing.spending)
  var tax_pot = figures(existing.tax_pot)
  var tax_share = "{existing.tax_share}"

  fn save() {
    cash = read_cash(@spending, @tax_pot, @tax_share)
    state.change(books => books.set_cash(cash))
  }

  <FormDialog title="Money today" on.save={submit(() => save())}>
    <label>
      "Money to spend"
      <input aria-label="Money to spend" aria-describedby="spending-hint" value={edit @spending}/>
      <small id="spending-hint">
        "Leave out the tax pot. If you’re overdrawn, begin with a minus."
      </small>
    </label>
    <label>
      "Tax pot"
      <input
        aria-label="Tax pot"
        aria-describedby="pot-hint"
        inputmode="decimal"
        value={edit @tax_pot}
      />
      <small id="pot-hint">"What you’ve set aside for tax. It never pays anything else."</small>
    </label>
    <label>
      "Share for tax in %"
      <input
        aria-label="Share for tax in %"
        aria-describedby="share-hint"
        inputmode="numeric"
        value={edit @tax_share}
      />
      <small id="share-hint">
        "From now on, this much of what customers pay goes into the pot."
      </small>
    </label>
  </FormDialog>
}
