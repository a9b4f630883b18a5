// A band with one bill on it, or with all of one regular wage.
import icons { Icon }
import page
import ./band { Band, Caption, Stretch }
import ./bills { Bill }
import ./days { days_planned, last_planned, weekday_date }
import ./layout { middle_of, runs }
import ./marks { Mark, Status, status_of }
import ./money { pounds }
import ./moving { Choices, Outlook }
import ./sliding { day_after_key }
import ./state
import ./verdicts { verdict }
import ./wording { capitalised, timing }

pub view BillBand(bills: [Bill]) {
  live named = bills.first_where(bill => bill.id == state.picked_id) else bills[0]
  live is_picked = @named.id == state.picked_id

  <Band class="bill-band" class.picked={@is_picked}>
    view label() {
      <button class="plain" aria-pressed={@is_picked} on.click={state.pick(@named.id)}>
        <Caption
          title={capitalised(@named.name)}
          figure={pounds(@named.amount)}
          note={timing(@named, state.today)}
        />
      </button>
    }
    if @named.can_move() {
      if @is_picked and state.choices is some(choices) {
        <Rail id={@named.id} choices={choices}/>
      }
      if @named.moved_to is not none and state.today <= @named.due <= last_planned(state.today) {
        <span class="due" style.left="{middle_of(@named.due, state.today)}%">"Due"</span>
      }
      <Slider bill={@named}/>
    } else {
      for bill in bills { <FixedMarker bill={bill}/> }
    }
  </Band>
}

table rail_class(outlook: Outlook) -> Literal {
  :safe        => "safe"
  :squeezes(_) => "squeezes"
  :unsafe      => "unsafe"
}

// Colours each day by what would come of paying the bill then.
view Rail(id: Int, choices: Choices) {
  fn move_to(share: F64) {
    ahead = (share * F64(days_planned)).floor().to_int_clamped(0, days_planned - 1)
    state.move_bill(id, state.today + ahead)
  }

  <div class="rail" role="presentation" on.click={move_to(event.x / event.width)}>
    for run in runs(choices.outlooks.map(rail_class), state.today) {
      <Stretch class={run.value} first={run.first} last={run.last}/>
    }
  </div>
}

// A tick on the bill that she's deciding about would read as "go ahead", whatever it did to the
// wages.
fn status(bill: Bill) -> Status {
  if bill.id == state.picked_id and state.squeezed is not none { return :risky }
  status_of(verdict(state.plan, bill))
}

view Slider(bill: Bill) {
  live day = bill.day(state.today)

  fn follow(event: PointerEvent) {
    scale = page.rect(".scale") else return
    state.continue_slide(event.id, event.client_x, scale.width / F64(days_planned))
  }

  fn press(event: KeyEvent) {
    if event.key == "Escape" { state.cancel_slide() }
    if event.alt or event.ctrl or event.meta { return }
    wanted = day_after_key(event.key, @day, state.today) else return
    state.move_bill_by_key(bill.id, wanted, event.repeat)
    state.pick(bill.id)
    event.prevent_default()
  }

  <div
    class="marker slider"
    class.chosen={bill.id == state.picked_id}
    role="slider"
    tabindex="0"
    aria-label="Day to pay {bill.name}"
    aria-valuemin="0"
    aria-valuemax={days_planned - 1}
    aria-valuenow={@day - state.today}
    aria-valuetext="{weekday_date(@day)}: {status(bill).label}"
    style.left="{middle_of(@day, state.today)}%"
    on.keydown={press(event)}
    on.pointerdown={if event.button == 0 { state.begin_slide(bill, event.id, event.client_x) }}
    on.pointermove={follow(event)}
    on.pointerup={state.finish_slide(event.id)}
    on.pointercancel={state.cancel_slide()}
  >
    <Icon name={icons.chevron_left}/>
    <Mark status={status(bill)}/>
    <Icon name={icons.chevron_right}/>
  </div>
}

view FixedMarker(bill: Bill) {
  live day = bill.day(state.today)

  <button
    class="plain marker"
    class.chosen={bill.id == state.picked_id}
    aria-label="{capitalised(bill.name)}, {weekday_date(@day)}: {status(bill).label}"
    style.left="{middle_of(@day, state.today)}%"
    on.click={state.pick(bill.id)}
  >
    <Mark status={status(bill)}/>
  </button>
}
