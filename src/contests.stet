// Starting a contest, and listing a person's contests.
import server/backend { Tx, User }
import ./access
import ./state { Contest, Member, State }

pub type Brief = state.Brief

pub data Summary { key id: Text, title: Text }

export query mine(user: User, db: State) -> List<Summary> {
  access.seats(db, user.id)
    .map(seat => Summary { id: seat.contest_id, title: seat.contest.brief.title })
}

export mutation start(edit db: State, edit tx: Tx, brief: Brief) -> Text {
  id = tx.new_id()
  invitation_code = tx.new_id()
  db.contests.insert(id, Contest { organizer_id: tx.user_id, brief, invitation_code })
  db.members.insert((id, tx.user_id), Member { joined_at: tx.now })
  id
}
