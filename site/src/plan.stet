// The main screen: the headline and the chart, with what to do about them alongside.
import ./bill_panel { BillPanel }
import ./chart { Chart }
import ./headline { Headline }
import ./state

pub view Plan() {
  <div class="plan">
    <div class="overview">
      <Headline/>
      <Chart/>
    </div>
    <div class="advice">
      if state.picked is some(bill) and state.choices is some(choices) {
        <BillPanel bill={bill} choices={choices}/>
      }
    </div>
  </div>
}
