// What the chart's marks mean.
import ./marks { Mark, Status }

table meaning(status: Status) -> Str {
  :safe    => "it and everything before it are covered"
  :risky   => "the chosen bill takes a later one’s money"
  :waiting => "an earlier bill isn’t covered"
  :clash   => "it needs money that may be late"
  :short   => "even prompt payers wouldn’t cover it"
}

pub view Legend() {
  <ul class="legend" aria-label="What the marks mean">
    for status in Status.all {
      <li><Mark status={status}/><span><b>"{status.label}: "</b>{meaning(status)}</span></li>
    }
    <li><span class="swatch usual"></span>"From the due date to when they usually pay"</li>
    <li><span class="swatch slowest"></span>"On to the latest that the plan allows"</li>
    <li><span class="swatch safe"></span>"A safe day for the chosen bill"</li>
    <li><span class="swatch squeezes"></span>"A day that would put a later bill at risk"</li>
    <li><span class="swatch unsafe"></span>"A day on which it wouldn’t be safe"</li>
    <li><span class="swatch run-out"></span>"Days on which the money may have run out"</li>
  </ul>
}
