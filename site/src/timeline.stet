// A contest's four phases, with the one that this member has reached marked.
import ../../share/schedule { Phase, Schedule }
import ../../src/overview { Overview }
import ./dates

pub view Timeline(contest: Overview) {
  // Someone who has ticked has moved on, though others may still be ticking.
  live reached = if contest.phase is :ticking and contest.step is not :tick(_) {
    Phase.recalling
  } else {
    contest.phase
  }

  <ol class="timeline" aria-label="Timeline">
    for phase in Phase.all {
      <li class.past={Int(phase) < Int(@reached)} aria-current={if phase == @reached { "step" }}>
        <strong>{label(phase)}</strong>
        <small>{timing(contest.schedule, phase, contest.phase)}</small>
      </li>
    }
  </ol>
}

table label(phase: Phase) -> Str {
  :suggesting => "Suggest"
  :ticking    => "Tick"
  :recalling  => "Recall"
  :closed     => "Results"
}

fn timing(schedule: Schedule, phase: Phase, current: Phase) -> Text {
  if Int(phase) < Int(current) { return "Finished" }
  match phase {
    :suggesting => "Open now"
    :ticking => if schedule is :voting(due) { "By {dates.day_and_time(due)}" } else { "Up next" }
    :recalling => "A day after you tick"
    :closed => schedule.closes_at().map(at => dates.day_and_time(at)) else "At the close"
  }
}
