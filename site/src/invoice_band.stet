// An unpaid invoice, which stretches from its due date to the latest that it should arrive.
import ./band { Band, Caption, Stretch }
import ./bills { Bill }
import ./customers { Expected }
import ./days { last_planned, short_date }
import ./editor
import ./layout { start_of }
import ./state
import ./wording { amount_owed, arrival, capitalised, disputed_note }

pub view InvoiceBand(expected: Expected) {
  live invoice = expected.invoice

  <Band class="invoice-band" class.part-paid={not @invoice.payments.is_empty()}>
    view label() {
      <button class="plain" on.click={editor.open(:invoice(expected))}>
        <Caption
          title={capitalised(@invoice.job)}
          figure={amount_owed(@invoice)}
          note={arrival(expected, state.today)}
        />
      </button>
    }
    if expected.latest is some(latest) {
      <Stretch class="bar slowest" first={@invoice.due} last={latest}/>
      if expected.usual is some(usual) {
        <Stretch class="bar usual" first={@invoice.due} last={usual}/>
      }
    } else {
      <Stretch class="bar uncounted" first={@invoice.due} last={last_planned(state.today)}/>
      <small class="uncounted-note">
        if @invoice.is_disputed { {disputed_note} } else { "Later than ever, so not counted" }
      </small>
    }
    if state.calls.first_where(call => call.expected == expected) is some(call) {
      <Deadline bill={call.bill}/>
    }
  </Band>
}

// A line at the start of the bill's day, which the money has to beat.
view Deadline(bill: Bill) {
  day = bill.day(state.today)
  left = start_of(day, state.today)

  <div class="deadline" class.flipped={left > 50.0} style.left="{left}%">
    <span>
      if day == state.today { "Needed now" } else { "Needed by {short_date(day - 1, state.today)}" }
    </span>
  </div>
}
