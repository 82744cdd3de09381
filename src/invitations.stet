// Joining a contest by its link.
import server/backend { Tx, User }
import ./access
import ./account
import ./contests { Brief }
import ./state { Member, Reminder, State }

// `contest_id` is none unless the user has already joined.
pub data Invitation { brief: Brief, organizer: Text, contest_id: Text? }

export query show(user: User, db: State, code: Text) -> Invitation {
  (id, contest) = access.invited_to(db, code)
  Invitation {
    brief: contest.brief,
    organizer: account.name_of(db, contest.organizer_id),
    contest_id: if db.members.has((id, user.id)) { id } else { none },
  }
}

// Returns the contest's id. It's harmless to accept twice.
export mutation accept(edit db: State, edit tx: Tx, code: Text) -> Text {
  (id, contest) = access.invited_to(db, code)
  member = (id, tx.user_id)
  if db.members.has(member) { return id }

  db.members.insert(member, Member { joined_at: tx.now })
  if contest.schedule.closes_at() is some(at) and at > tx.now {
    db.reminders.put(member, Reminder { at })
  }

  id
}

// For a link that has reached the wrong people. Those who have joined stay.
export mutation replace_link(edit db: State, edit tx: Tx, id: Text) {
  contest = access.own_contest(db, tx.user_id, id)
  db.contests.put(id, state.Contest { ..contest, invitation_code: tx.new_id() })
}
