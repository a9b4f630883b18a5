// Whom to ring, and what to ask for.
import icons { Icon }
import ./clashes { Call }
import ./editor { AddButton }
import ./money { pounds }
import ./state
import ./wording { bill_phrase, deadline, standing }

pub view CallsPanel() {
  <section class="panel" id="calls">
    <h3>"Whom to ring"</h3>
    for call in state.calls key call.expected.invoice.id { <CallCard call={call}/> }
    if state.calls.is_empty() {
      if state.plan.planned_bills().all(bill => state.plan.is_covered(bill)) {
        <p>"Nobody. No bill is waiting on late money."</p>
      } else {
        <p>"No call would be enough, since too little falls due in time."</p>
      }
    }
  </section>
}

// The plus is written out here, since one that's filled in would be escaped.
fn dial(phone: Str) -> Href {
  digits = phone.replace("(0)", "").bytes.filter(byte => byte.is_digit()).utf8_lossy()
  if phone.starts_with("+") { "tel:+{digits}" } else { "tel:{digits}" }
}

view CallCard(call: Call) {
  (expected, amount) = (call.expected, pounds(call.expected.invoice.amount))

  <article class="call">
    <strong>{expected.customer}</strong>
    <p>
      "Ask for {amount} {deadline(call.bill, state.today)}, to cover {bill_phrase(call.bill, state.today)}."
    </p>
    <small>{standing(expected.invoice, state.today)}</small>
    if not expected.phone.is_empty() {
      <a
        class="button"
        href={dial(expected.phone)}
        aria-label="Ring {expected.customer} on {expected.phone}"
      >
        <Icon name={icons.phone}/>{expected.phone}
      </a>
    } else {
      <AddButton
        label="Add their number"
        form={:customer(state.books.customer_named(expected.customer))}
      />
    }
  </article>
}
