// The spending money that's left each day, with every customer at their slowest.
import ./band { Band, Caption, Stretch }
import ./days { short_date }
import ./layout { Run, runs }
import ./money { Pence, pounds }
import ./state

live steps = runs(state.spare_each_day, state.today)

fn figure(step: Run<Pence>) -> Text {
  "{pounds(step.value)} from {short_date(step.first, state.today)}"
}

pub view SpareBand() {
  live lowest = @steps.min_by(step => step.value) else panic("there's a step for today")
  live highest = @steps.max_by(step => step.value) else panic("there's a step for today")

  // The scale always takes in zero, which is where the steps rise and fall from.
  live bottom = min(@lowest.value, 0)
  live top = max(@highest.value, 1)

  fn height(pence: Pence) -> F64 { F64(pence) * 100.0 / F64(@top - @bottom) }

  <Band class="spare-band">
    view label() {
      <Caption
        title="Lowest"
        figure={pounds(@lowest.value)}
        note="On {short_date(@lowest.first, state.today)}. Highest {pounds(@highest.value)}"
      />
    }
    <div class="steps">
      for step in @steps {
        <Stretch
          class={if step.value < 0 { "below" } else { "above" }}
          first={step.first}
          last={step.last}
          data-tip={figure(step)}
          style.bottom="{height(min(step.value, 0) - @bottom)}%"
          style.height="{height(step.value.abs())}%"
        />
      }
      <div class="zero" style.bottom="{height(-@bottom)}%"></div>
    </div>
  </Band>
}

// The bars' figures, for anyone who has no mouse to rest on them.
pub view SpareFigures() {
  <details class="figures">
    <summary>"Left to spend, day by day"</summary>
    <ul>
      for step in @steps { <li>{figure(step)}</li> }
    </ul>
  </details>
}
