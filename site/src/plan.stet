// The main screen: the headline and the chart, with what to do about them alongside.
import ./bill_panel { BillPanel }
import ./calls_panel { CallsPanel }
import ./chart { Chart }
import ./headline { Headline }
import ./state
import ./sums_panel { SumsPanel }

pub view Plan() {
  <div class="plan">
    <div class="overview">
      <Headline/>
      <Chart/>
    </div>
    <div class="advice">
      if state.picked is some(bill) and state.choices is some(choices) {
        <BillPanel bill={bill} choices={choices}/>
      } else if not state.plan.planned_bills().is_empty() {
        <div class="panel">"Choose a bill to see how it stands, or slide one along its band."</div>
      }
      <CallsPanel/>
      if state.picked is some(bill) { <SumsPanel bill={bill}/> }
    </div>
  </div>
}
