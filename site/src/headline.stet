// The one thing to know, in large type: the first bill in trouble, or that there's none.
import icons { Icon }
import page
import ./bills { Bill }
import ./calls { request }
import ./days { last_planned, spoken }
import ./money { pounds }
import ./state
import ./verdicts { verdict }
import ./wording { clash_detail, not_counted_yet, short_advice, short_detail, verdict_sentence }

pub view Headline() {
  live bills = state.plan.planned_bills()
  live trouble = @bills.first_where(bill => not state.plan.is_covered(bill))

  // The sentence changes as a bill slides, and mustn't push the chart out from under the finger.
  var held_height = 0.0

  task hold_height {
    restart on state.is_sliding

    @held_height = if state.is_sliding { page.rect(".headline")?.height else 0.0 } else { 0.0 }
  }

  <section
    class="headline"
    class.trouble={@trouble is not none}
    class.held={@held_height > 0.0}
    style.--held-height="{@held_height}px"
    role="status"
  >
    <Icon name={if @trouble is none { icons.circle_check } else { icons.triangle_alert }}/>
    <div>
      if @trouble is some(bill) {
        <Trouble bill={bill}/>
      } else if @bills.is_empty() {
        <h2>"There are no bills in the next two months."</h2>
        <p>"Add your wages, suppliers and tax to see which are safe."</p>
      } else {
        least = state.spare_each_day.min() else panic("there's a figure for today")
        <h2>"Every bill is safe up to {spoken(last_planned(state.today), state.today)}."</h2>
        <p>"With every customer at their slowest, you get no lower than {pounds(least)}."</p>
      }
      if not_counted_yet(state.plan) is some(line) { <p>{line}</p> }
    </div>
  </section>
}

view Trouble(bill: Bill) {
  <h2>{verdict_sentence(state.plan, bill)}</h2>
  match verdict(state.plan, bill) {
    :clash(gap, remedy) => {
      <Advice sentence={clash_detail(gap, remedy, bill, state.today)} bill={bill}/>
    }
    :short(_) => {
      if short_detail(state.plan, bill) is some(detail) { <p>{detail}</p> }
      <Advice sentence={short_advice(state.plan, bill)} bill={bill}/>
    }
    :safe | :waiting => {}  // These are covered, so they're never the trouble.
  }
}

view Advice(sentence: Str, bill: Bill) {
  <p>
    <span>{sentence}</span> " "
    if not request(state.plan, bill).is_empty() {
      <button class="link" on.click={Window.scroll_to("calls")}>"See whom to ring"</button>
    }
  </p>
}
