// How far a member has got in a contest, and so what they have to do next. None of this is secret.
import ../share/schedule { Phase, forgetting_time }
import ./state { MemberKey, State }

pub type Turn = suggest | tick | wait(until: Moment) | missed_vote

pub fn turn_of(db: State, member: MemberKey, phase: Phase) -> Turn {
  if db.ticks.get(member) is some(ticks) { return :wait(ticks.at + forgetting_time) }
  match phase {
    :suggesting => :suggest
    :ticking => :tick
    :recalling | :closed => :missed_vote
  }
}
