// How each verdict looks. They differ in shape as well as colour, since glare washes colour out.
import icons { Icon }
import ./verdicts { Verdict }

pub table Status | label: Str {
  safe           | "Safe"
  risky          | "Risky"
  waiting        | "Not safe yet"
  clash          | "Clash"
  short          | "Short"
}

pub table status_of(verdict: Verdict) -> Status {
  :safe        => :safe
  :waiting     => :waiting
  :clash(_, _) => :clash
  :short(_)    => :short
}

pub view Mark(status: Status) {
  icon = match status {
    :safe => icons.check
    :risky => icons.triangle_alert
    :waiting => icons.ellipsis
    :clash => icons.phone
    :short => icons.x
  }

  <span class="mark" data-status={status}><Icon name={icon}/></span>
}

pub view StatusLabel(status: Status) {
  <span class="status-label"><Mark status={status}/>{status.label}</span>
}
