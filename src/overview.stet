// All that a member's screen shows of one contest.
import server/backend { Now, User }
import ../share/schedule { Phase, Schedule }
import ./access { Seat }
import ./account
import ./contests { Brief }
import ./state { State }

pub type OwnIdea = access.OwnIdea

pub data Participant { key id: Text, name: Text, is_organizer: Bool, idea_count: Int }

// What the member has to do next, with just the names that they may see for it.
pub type Step = suggest(List<OwnIdea>) | watch

pub data Overview {
  id: Text,
  brief: Brief,
  is_organizer: Bool,
  invitation_code: Text?,
  participants: List<Participant>,
  schedule: Schedule,
  phase: Phase,
  step: Step,
  next_change: Moment?,  // when this will be out of date, even if nobody does anything
}

export query show(user: User, now: Now, db: State, id: Text) -> Overview {
  seat = access.seat(db, user.id, id)
  Overview {
    id,
    brief: seat.contest.brief,
    is_organizer: seat.is_organizer(),
    invitation_code: access.invitation_code(seat),
    participants: participants(db, seat),
    schedule: seat.contest.schedule,
    phase: seat.contest.schedule.phase(now),
    step: step(db, seat),
    next_change: seat.contest.schedule.next_change(now),
  }
}

fn step(db: State, seat: Seat) -> Step {
  if seat.contest.schedule is :gathering { :suggest(access.own_ideas(db, seat)) } else { :watch }
}

// They're in the order that they joined.
fn participants(db: State, seat: Seat) -> List<Participant> {
  rows = db.members.all().under(seat.contest_id).to_list().sorted_by(row => row.1.joined_at)
  rows.map((((_, id), _)) => Participant {
    id,
    name: account.name_of(db, id),
    is_organizer: id == seat.contest.organizer_id,
    idea_count: db.ideas.count_under((seat.contest_id, id)),
  })
}
