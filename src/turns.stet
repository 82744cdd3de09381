// How far a member has got in a contest, and so what they have to do next. This has no names or
// votes.
import ../share/schedule { Schedule, forgetting_time }
import ./facts
import ./state { Final, FinalKey, MemberKey, State }

pub type Turn =
  | suggest
  | tick
  | wait(until: Moment)
  | recall
  | finished(is_in_time: Bool)
  | missed_vote

pub fn turn_of(db: State, member: MemberKey, schedule: Schedule, now: Moment) -> Turn {
  if db.recalls.get(member) is some(recall) { return :finished(recall.is_in_time) }
  if db.ticks.get(member) is some(ticks) {
    until = ticks.at + forgetting_time
    return if now < until { :wait(until) } else { :recall }
  }

  match schedule.phase(now) {
    :suggesting => :suggest
    :ticking => :tick
    :recalling | :closed => :missed_vote
  }
}

// Their turn is then `wait` or `recall`.
pub fn owes_recall(db: State, member: MemberKey) -> Bool {
  claim result == facts.owes_recall(db, member)

  db.ticks.has(member) and not db.recalls.has(member)
}

// When a member's screen will be out of date, even if nobody does anything.
pub fn next_change(turn: Turn, schedule: Schedule, now: Moment) -> Moment? {
  deadline = schedule.next_change(now)
  :wait(until) = turn else return deadline
  min(until, deadline else until)
}

// Someone who suggested every finalist has `no_choice`, and someone who joined later can `watch`.
// This says something of the finalists, so it isn't for a voter who owes their recall.
pub type FinalTurn = pick | picked | no_choice | watch

pub fn final_turn_of(db: State, key: FinalKey, final: Final, user_id: Str) -> FinalTurn {
  if not final.member_ids.has(user_id) { return :watch }
  if db.picks.has((key.0, key.1, user_id)) { return :picked }
  if final.choiceless_ids.has(user_id) { :no_choice } else { :pick }
}
