// The bill in hand: how it stands, and the buttons that move it.
import icons { Icon }
import ./bills { Bill }
import ./days { Day, last_planned, weekday_date }
import ./editor
import ./money { pounds }
import ./moving { Choices }
import ./paying { PaidButton }
import ./state
import ./wording { bill_phrase, capitalised, short_detail, timing, verdict_sentence }

pub view BillPanel(bill: Bill, choices: Choices) {
  live day = bill.day(state.today)

  <section class="panel bill-panel" aria-label="The chosen bill" tabindex="-1">
    <header>
      <div>
        <h3>"{capitalised(bill.name)}, {pounds(bill.amount)}"</h3>
        <small>{timing(bill, state.today)}</small>
      </div>
      <button
        class="ghost icon"
        aria-label="Edit this bill"
        data-tip="Edit"
        on.click={editor.open(:bill(bill))}
      >
        <Icon name={icons.pencil}/>
      </button>
      <button class="ghost icon" aria-label="Close" on.click={state.pick(none)}>
        <Icon name={icons.x}/>
      </button>
    </header>
    if state.squeezed is some(squeezed) {
      <p class="caution">
        "The money is there, but spending it puts {bill_phrase(squeezed, state.today)} at risk."
      </p>
    } else {
      <p>{verdict_sentence(state.plan, bill)}</p>
    }
    if bill.can_move() {
      <Stepper id={bill.id} day={@day} choices={choices}/>
    } else {
      <div class="remark"><Icon name={icons.lock}/>"Wages can’t be moved"</div>
    }
    if @day == state.today {
      <PaidButton name={bill.name} on.paid={paying.pay(bill)}/>
    }
    if short_detail(state.plan, bill) is some(detail) { <small class="caution">{detail}</small> }
    if bill.kind == :tax and @day > bill.due {
      <small class="penalty">"Late tax can bring interest and a penalty."</small>
    }
  </section>
}

view Stepper(id: Int, day: Day, choices: Choices) {
  <div class="stepper">
    <button
      aria-label="A day earlier"
      disabled={day <= state.today}
      on.click={state.move_bill(id, day - 1)}
    >
      <Icon name={icons.chevron_left}/>
    </button>
    if choices.first_safe_day() == day {
      <div class="remark arrived"><Icon name={icons.check}/>"Its first safe day"</div>
    } else if choices.first_safe_day() is some(safe) {
      <Jump id={id} day={safe} label="Move to first safe day"/>
    } else if choices.least_risky_day(state.plan.first_trouble()) is some(best) {
      <Jump id={id} day={best} label="No safe day. Least risky:"/>
    } else {
      <div class="remark">"No day is safe yet"</div>
    }
    <button
      aria-label="A day later"
      disabled={day >= last_planned(state.today)}
      on.click={state.move_bill(id, day + 1)}
    >
      <Icon name={icons.chevron_right}/>
    </button>
  </div>
}

view Jump(id: Int, day: Day, label: Str) {
  <button class="primary jump" on.click={state.move_bill(id, day)}>
    <span>{label}</span> " " <b>{weekday_date(day)}</b>
  </button>
}
