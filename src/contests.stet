// Starting a contest, and listing a person's contests.
import server/backend { Tx, User }
import ./access
import ./state { Contest, State }

pub type Brief = state.Brief

pub data Summary { key id: Text, title: Text }

export query mine(user: User, db: State) -> List<Summary> {
  access.contests(db, user).map(((id, contest)) => Summary { id, title: contest.brief.title })
}

export mutation start(edit db: State, edit tx: Tx, brief: Brief) -> Text {
  id = tx.new_id()
  db.contests.insert(id, Contest { organizer_id: tx.user_id, brief })
  id
}
