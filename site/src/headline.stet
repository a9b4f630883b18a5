// The one thing to know, in large type: the first bill in trouble, or that there's none.
import icons { Icon }
import page
import ./bills { Bill }
import ./calls { asked_towards, needs_prompt_shares }
import ./days { last_planned, spoken }
import ./money { pounds }
import ./state
import ./verdicts { verdict }
import ./wording {
  clash_detail, late_shares_detail, not_counted_yet, promised_shares_detail, short_advice,
  short_detail, verdict_sentence,
}

pub view Headline() {
  live bills = state.plan.planned_bills()
  live trouble = @bills.first_where(bill => not state.plan.is_covered(bill))

  // The sentence changes as a bill slides, and mustn't push the chart out from under the finger.
  var held_height = 0.0

  task hold_height {
    restart on state.is_sliding

    @held_height = if state.is_sliding { page.rect(".headline")?.height else 0.0 } else { 0.0 }
  }

  <section
    class="headline"
    class.trouble={@trouble is not none}
    class.held={@held_height > 0.0}
    style.--held-height="{@held_height}px"
    role="status"
  >
    <Icon name={if @trouble is none { icons.circle_check } else { icons.triangle_alert }}/>
    <div>
      if @trouble is some(bill) {
        <Trouble bill={bill}/>
      } else if @bills.is_empty() {
        <h2>"There are no bills in the next two months."</h2>
        <p>"Add your wages, suppliers and tax to see which are safe."</p>
      } else {
        least = state.spare_each_day.min() else panic("there's a figure for today")
        <h2>"Every bill is safe up to {spoken(last_planned(state.today), state.today)}."</h2>
        <p>"With every customer at their slowest, you get no lower than {pounds(least)}."</p>
      }
      if not_counted_yet(state.plan) is some(line) { <p>{line}</p> }
    </div>
  </section>
}

view Trouble(bill: Bill) {
  <h2>{verdict_sentence(state.plan, bill)}</h2>
  match verdict(state.plan, bill) {
    :clash(clash) => <Advice sentence={clash_detail(clash, bill, state.today)} has_calls={true}/>
    :late_shares(gap) => <Advice sentence={late_shares_detail(gap)} has_calls={true}/>
    :promised_shares(gap) => <Advice sentence={promised_shares_detail(gap)} has_calls={true}/>
    else => {
      if short_detail(state.plan, bill) is some(detail) { <p>{detail}</p> }
      <Advice
        sentence={short_advice(state.plan, bill)}
        has_calls={
          not asked_towards(state.plan, bill).is_empty() or needs_prompt_shares(state.plan, bill)
        }
      />
    }
  }
}

view Advice(sentence: Str, has_calls: Bool) {
  <p>
    <span>{sentence}</span> " "
    if has_calls {
      <button class="link" on.click={Window.scroll_to("calls")}>"See whom to ring"</button>
    }
  </p>
}
