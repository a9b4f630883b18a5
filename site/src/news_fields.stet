// The part of an invoice's form that takes what its customer has said or done.
import ./customers { Invoice }
import ./days { clear_date, date_of }
import ./money { figures, pounds }
import ./state
import ./typed { TypedNews }
import ./wording { amount_owed }

pub fn first_news(invoice: Invoice) -> TypedNews {
  TypedNews {
    amount_paid: figures(invoice.amount),
    day_paid: date_of(state.today),
    promised: invoice.promised.map(day => date_of(day)),
    is_disputed: invoice.is_disputed,
  }
}

pub view NewsFields(invoice: Invoice, edit news: TypedNews, autofocus: Bool) {
  <div class="news">
    if not invoice.payments.is_empty() { <Payments invoice={invoice}/> }
    <label class="tick">
      <input type="checkbox" autofocus={autofocus} checked={edit @news.is_paying}/>
      "Record a payment"
    </label>
    if @news.is_paying {
      <div class="pair">
        <label>
          "Amount paid in £" <input inputmode="decimal" value={edit @news.amount_paid}/>
        </label>
        <label>"Day it came" <input type="date" value={edit @news.day_paid}/></label>
      </div>
    }
    <div class="promise">
      <label>"Promised by" <input type="date" value={edit @news.promised}/></label>
      // Not every phone's date picker can be emptied.
      <button
        type="button"
        aria-label="Clear the promise"
        disabled={@news.promised is none}
        on.click={@news.promised = none}
      >
        "Clear"
      </button>
    </div>
    <label class="tick">
      <input type="checkbox" checked={edit @news.is_disputed}/>"In dispute"
    </label>
  </div>
}

view Payments(invoice: Invoice) {
  <div class="payments">
    <strong>{amount_owed(invoice)}</strong>
    <ul aria-label="Payments">
      for i, payment in invoice.payments.sorted_by(one => one.day) key i {
        <li>"{pounds(payment.amount)} paid on {clear_date(payment.day, state.today)}"</li>
      }
    </ul>
  </div>
}
