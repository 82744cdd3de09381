// How far a member has got in a contest, and so what they have to do next. None of this is secret.
import ../share/schedule { Schedule, forgetting_time }
import ./state { MemberKey, State }

pub type Turn =
  | suggest
  | tick
  | wait(until: Moment)
  | recall
  | finished(is_in_time: Bool)
  | missed_vote

pub fn turn_of(db: State, member: MemberKey, schedule: Schedule, now: Moment) -> Turn {
  if db.recalls.get(member) is some(recall) { return :finished(recall.is_in_time) }
  if db.ticks.get(member) is some(ticks) {
    until = ticks.at + forgetting_time
    return if now < until { :wait(until) } else { :recall }
  }

  match schedule.phase(now) {
    :suggesting => :suggest
    :ticking => :tick
    :recalling | :closed => :missed_vote
  }
}

// When a member's screen will be out of date, even if nobody does anything.
pub fn next_change(turn: Turn, schedule: Schedule, now: Moment) -> Moment? {
  deadline = schedule.next_change(now)
  :wait(until) = turn else return deadline
  min(until, deadline else until)
}
