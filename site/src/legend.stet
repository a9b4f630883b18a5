// What the chart's marks mean.
import ./marks { Mark, Status }

table meaning(status: Status) -> Str {
  :safe    => "it and everything before it are covered"
  :waiting => "an earlier bill isn’t covered"
  :clash   => "it needs money that may be late"
  :short   => "even prompt payers wouldn’t cover it"
}

pub view Legend() {
  <ul class="legend" aria-label="What the marks mean">
    for status in Status.all {
      <li><Mark status={status}/><span><b>"{status.label}: "</b>{meaning(status)}</span></li>
    }
    <li><span class="swatch dark-blue"></span>"From the due date to when they usually pay"</li>
    <li><span class="swatch"></span>"On to the slowest that they’ve been"</li>
  </ul>
}
