// A band with one bill on it, or with all of one regular wage.
import ./band { Band, Caption }
import ./bills { Bill }
import ./clashes { verdict }
import ./days { weekday_date }
import ./layout { middle_of }
import ./marks { Mark, status_of }
import ./money { pounds }
import ./state
import ./wording { capitalised, timing }

pub view BillBand(bills: [Bill]) {
  live named = bills[0]

  <Band class="bill-band">
    view label() {
      <Caption
        title={capitalised(@named.name)}
        figure={pounds(@named.amount)}
        note={timing(@named, state.today)}
      />
    }
    for bill in bills { <Marker bill={bill}/> }
  </Band>
}

view Marker(bill: Bill) {
  live day = bill.day(state.today)
  live status = status_of(verdict(state.plan, bill))

  <span
    class="marker"
    role="img"
    aria-label="{capitalised(bill.name)}, {weekday_date(@day)}: {@status.label}"
    style.left="{middle_of(@day, state.today)}%"
  >
    <Mark status={@status}/>
  </span>
}
