// The working behind a bill's verdict, for a bookkeeper to check.
import ./bills { Bill }
import ./days { weekday_date }
import ./money { Pence, pounds }
import ./state

pub view SumsPanel(bill: Bill) {
  live day = bill.day(state.today)
  live from_pot = state.plan.tax_through(@day) - state.plan.tax_beyond_pot(@day)

  <section class="panel sums">
    <h3>"The sums up to {weekday_date(@day)}"</h3>
    <dl>
      <Line label="To spend today" pence={state.plan.cash.spending}/>
      <Line label="In, even if they’re slow" pence={state.plan.sure_before(@day)}/>
      if state.plan.cash.tax_share > 0 {
        <Line label="Share put by for tax" pence={-state.plan.put_by_before(@day)}/>
      }
      <Line label="Wages and suppliers" pence={-state.plan.others_through(@day)}/>
      <Line label="Tax beyond the pot" pence={-state.plan.tax_beyond_pot(@day)}/>
      <Line label="Left" pence={state.plan.spare(@day)}/>
    </dl>
    if @from_pot > 0 {
      <small>"The tax pot pays {pounds(@from_pot)} of tax by then."</small>
    }
  </section>
}

view Line(label: Str, pence: Pence) {
  <div><dt>{label}</dt><dd>{pounds(pence)}</dd></div>
}
