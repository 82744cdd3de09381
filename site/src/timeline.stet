// A contest's four phases, with the current one marked.
import locale
import ../../share/schedule { Phase, Schedule }

pub view Timeline(schedule: Schedule, current: Phase) {
  <ol class="timeline" aria-label="Timeline">
    for phase in Phase.all {
      <li class.past={Int(phase) < Int(current)} aria-current={if phase == current { "step" }}>
        <strong>{label(phase)}</strong>
        <small>{timing(schedule, phase, current)}</small>
      </li>
    }
  </ol>
}

table label(phase: Phase) -> Str {
  :suggesting => "Suggest"
  :ticking    => "Tick"
  :recalling  => "Recall"
  :closed     => "Results"
}

fn timing(schedule: Schedule, phase: Phase, current: Phase) -> Text {
  if Int(phase) < Int(current) { return "Finished" }
  match phase {
    :suggesting => "Open now"
    :ticking => if schedule is :voting(due) { "By {short(due)}" } else { "Up next" }
    :recalling => "A day after you tick"
    :closed => schedule.closes_at().map(at => short(at)) else "At the close"
  }
}

pub fn short(at: Moment) -> Text {
  "{locale.moment_date(at, :month_and_day)}, {locale.moment_time(at)}"
}
