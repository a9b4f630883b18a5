// Whom to ring, and what to ask for.
import icons { Icon }
import ./clashes { Call }
import ./editor { AddButton }
import ./money { pounds }
import ./state
import ./wording { bill_phrase, deadline, standing }

pub view CallsPanel() {
  <section class="panel" id="calls">
    <h3>"Whom to ring"</h3>
    for call in state.calls key call.expected.invoice.id { <CallCard call={call}/> }
    if state.calls.is_empty() {
      if state.plan.planned_bills().all(bill => state.plan.is_covered(bill)) {
        <p>"Nobody. No bill is waiting on late money."</p>
      } else {
        <p>"No call would be enough, since too little falls due in time."</p>
      }
    }
  </section>
}

view CallCard(call: Call) {
  (expected, amount) = (call.expected, pounds(call.expected.invoice.amount))

  <article class="call">
    <strong>{expected.customer}</strong>
    <p>
      "Ask for {amount} {deadline(call.bill, state.today)}, {call.purpose.phrase} {bill_phrase(call.bill, state.today)}."
    </p>
    <small>{standing(expected.invoice, state.today)}</small>
    if Href.tel(expected.phone) is some(link) {
      <a class="button" href={link} aria-label="Ring {expected.customer} on {expected.phone}">
        <Icon name={icons.phone}/>{expected.phone}
      </a>
    } else if not expected.phone.is_empty() {
      <b>{expected.phone}</b>
    } else {
      <AddButton
        label="Add their number"
        form={:customer(state.books.customer_named(expected.customer))}
      />
    }
    <button
      class="record"
      aria-label="Record what they said: {expected.invoice.job}"
      on.click={editor.open(:call(expected))}
    >
      "Record what they said"
    </button>
  </article>
}
