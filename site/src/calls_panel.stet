// Whom to ring, and what to ask for.
import icons { Icon }
import ./calls { Call }
import ./editor { AddButton }
import ./state
import ./wording { call_sentences, standing }

pub view CallsPanel() {
  live first_promised = state.calls.find_where(call => call.is_promised(state.today))

  <section class="panel" id="calls">
    <h3>"Whom to ring"</h3>
    // It's one list, so that a card keeps the focus when a promise moves it.
    for at, call in state.calls key call.expected.invoice.id {
      if at == @first_promised { <h3 class="promised">"Promised"</h3> }
      <CallCard call={call}/>
    }
    if state.calls.is_empty() {
      if state.plan.planned_bills().all(bill => state.plan.is_covered(bill)) {
        <p>"Nobody. No bill is waiting on late money."</p>
      } else {
        <p>"No call would be enough, since too little falls due in time."</p>
      }
    }
  </section>
}

view CallCard(call: Call) {
  expected = call.expected

  <article class="call">
    <strong>{expected.customer}</strong>
    for sentence in call_sentences(call, state.today) { <p>{sentence}</p> }
    <small>{standing(expected.invoice, state.today)}</small>
    if Href.tel(expected.phone) is some(link) {
      <a class="button" href={link} aria-label="Ring {expected.customer} on {expected.phone}">
        <Icon name={icons.phone}/>{expected.phone}
      </a>
    } else if not expected.phone.is_empty() {
      <b>{expected.phone}</b>
    } else {
      <AddButton
        label="Add their number"
        form={:customer(state.books.customer_owing(expected.invoice.id))}
      />
    }
    <button
      class="record"
      aria-label="Record what they said: {expected.invoice.job}"
      on.click={editor.open(:call(expected))}
    >
      "Record what they said"
    </button>
  </article>
}
