// The next two months, as bands on one scale of days.
import ./band { Stretch }
import ./bill_band { BillBand }
import ./days { date_of, days_planned, last_planned, month_name, weekday_date }
import ./editor { AddButton }
import ./invoice_band { InvoiceBand }
import ./layout { bands, runs, start_of }
import ./legend { Legend }
import ./spare_band { SpareBand, SpareFigures }
import ./state

pub view Chart() {
  <section class="chart" aria-label="The next two months">
    <Axis/>
    <div class="plot">
      <Backdrop/>
      <Group title="Left to spend, if everyone is slow"><SpareBand/></Group>
      <Group title="Going out" class="first-on-phone">
        view button() { <AddButton label="Add a bill" form={:new_bill}/> }
        for bills in bands(state.plan.planned_bills(), state.today) key bills[0].id {
          <BillBand bills={bills}/>
        }
        if state.plan.planned_bills().is_empty() {
          <li class="nothing">"No bills fall in these weeks."</li>
        }
      </Group>
      <Group title="Coming in">
        view button() { <AddButton label="Add an invoice" form={:invoice(none)}/> }
        for expected in state.plan.planned_invoices() key expected.invoice.id {
          <InvoiceBand expected={expected}/>
        }
        if state.plan.planned_invoices().is_empty() {
          <li class="nothing">"No invoices fall due in these weeks."</li>
        }
      </Group>
    </div>
    <SpareFigures/>
    <Legend/>
  </section>
}

live mondays = List
  .filled_by(days_planned, ahead => state.today + ahead)
  .filter(day => date_of(day).weekday() == 1)

view Axis() {
  <div class="axis">
    <strong class="wide-only">"From today, {weekday_date(state.today)}"</strong>
    <div class="scale">
      // A date any nearer the end would be cut off.
      for monday in @mondays.filter(day => day + 3 <= last_planned(state.today)) {
        <span class="tick" style.left="{start_of(monday, state.today)}%">
          <b>"{date_of(monday).day}"</b> " {month_name(monday)}"
        </span>
      }
    </div>
  </div>
}

// A line for each Monday, and a wash over the days on which the money may have run out.
view Backdrop() {
  live is_short = state.spare_each_day.map(spare => spare < 0)

  <div class="backdrop" aria-hidden="true">
    for run in runs(@is_short, state.today) {
      if run.value {
        <Stretch class="short-days" first={run.first} last={run.last}/>
      }
    }
    for monday in @mondays {
      <div class="monday" style.left="{start_of(monday, state.today)}%"></div>
    }
  </div>
}

view Group(title: Str, button: view(), children: view(), ...div) {
  <div ...>
    <header><h3>{title}</h3>button()</header>
    <ul aria-label={title}>children()</ul>
  </div>
}
