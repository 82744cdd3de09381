// All that a member's screen shows of one contest.
import server/backend { Now, User }
import ../share/schedule { Phase, Schedule }
import ./access { Seat }
import ./account
import ./contests { Brief }
import ./facts
import ./state { State }
import ./steps { Step }
import ./turns { Turn }

pub data Participant { key id: Text, name: Text, is_organizer: Bool, idea_count: Int, turn: Turn }

pub data Overview {
  id: Text,
  brief: Brief,
  is_organizer: Bool,
  invitation_code: Text?,
  participants: List<Participant>,
  schedule: Schedule,
  phase: Phase,
  step: Step,
  next_change: Moment?,  // when this will be out of date, even if nobody does anything
}

export query show(user: User, now: Now, db: State, id: Text) -> Overview {
  // A voter who owes their recall waits for a day, and is then asked for it. Neither step has
  // names.
  claim if succeeds
      and facts.owes_recall(db, (id, user.id))
      and db.ticks.get((id, user.id)) is some(ticks) {
    if now < ticks.at + 24h {
      result.step is :wait(until) and until == ticks.at + 24h
    } else {
      result.step is :recall
    }
  }

  // Results can't be unseen, so no other call may find the contest open, whatever its clock says.
  claim if succeeds and result.step is :results(_, _) {
    db.contests.get(id) is some(contest)
      and every at: Moment { contest.schedule.phase(at) is :closed }
  }

  claim if succeeds { steps.is_right(db, (id, user.id), result.step) }
  claim if succeeds { db.members.has((id, user.id)) }
  claim if succeeds and result.invitation_code is not none {
    db.contests.get(id)?.organizer_id == user.id
  }

  // Nothing is withheld that's due. A member who hasn't voted gets the list while ticking is open,
  // and one who owes no recall gets the results once the close is saved. Until then, a voter who
  // has finished gets their recap. One who owes their recall is never refused.
  claim if db.members.has((id, user.id)) and db.contests.get(id) is some(contest) {
    (has_ticked, has_recalled) = (db.ticks.has((id, user.id)), db.recalls.has((id, user.id)))
    owes_recall = facts.owes_recall(db, (id, user.id))
    match contest.schedule {
      :voting(due) if now < due and not (has_ticked or has_recalled) =>
        succeeds and result.step is :tick(_)
      :closed(_) if not owes_recall => succeeds and result.step is :results(_, _)
      :voting(_) if has_ticked and has_recalled => succeeds and result.step is :recap(_)
      else => if owes_recall { succeeds } else { true }
    }
  }

  seat = access.seat(db, user.id, id)
  Overview {
    id,
    brief: seat.contest.brief,
    is_organizer: seat.is_organizer(),
    invitation_code: access.invitation_code(seat),
    participants: participants(db, seat, now),
    schedule: seat.contest.schedule,
    phase: seat.phase(now),
    step: steps.current(db, seat, now),
    next_change: turns.next_change(seat.turn(db, now), seat.contest.schedule, now),
  }
}

// They're in the order that they joined.
fn participants(db: State, seat: Seat, now: Moment) -> List<Participant> {
  rows = db.members.all().under(seat.contest_id).to_list().sorted_by(row => row.1.joined_at)
  rows.map((((_, id), _)) => Participant {
    id,
    name: account.name_of(db, id),
    is_organizer: id == seat.contest.organizer_id,
    idea_count: db.ideas.count_under((seat.contest_id, id)),
    turn: turns.turn_of(db, (seat.contest_id, id), seat.contest.schedule, now),
  })
}
