// Starting a contest, and listing a person's contests.
import calls
import server/backend { Now, Tx, User }
import ../share/limits { max_daily_contests }
import ../share/schedule { Phase }
import ./access { Seat }
import ./account
import ./headlines
import ./state { Contest, Member, State }
import ./turns { FinalTurn, Turn }

pub type Brief = state.Brief

pub data Summary {
  key id: Text,
  title: Text,
  headline: Text?,
  organizer: Text,
  member_count: Int,
  phase: Phase,
  turn: Turn,
  final_turn: FinalTurn?,
  next_change: Moment?,
}

export query mine(user: User, now: Now, db: State) -> List<Summary> {
  // Each card has its own contest's headline, as this member may see it.
  claim if succeeds {
    every card in result {
      if access.seat(db, user.id, card.id) returns seat {
        card.headline == headlines.of(db, seat)?.line
      }
    }
  }

  access.seats(db, user.id).map(seat => summary(db, seat, now))
}

fn summary(db: State, seat: Seat, now: Moment) -> Summary {
  turn = seat.turn(db, now)
  Summary {
    id: seat.contest_id,
    title: seat.contest.brief.title,
    headline: headlines.of(db, seat)?.line,
    organizer: account.name_of(db, seat.contest.organizer_id),
    member_count: db.members.count_under(seat.contest_id),
    phase: seat.phase(now),
    turn,
    final_turn: access.final_turn(db, seat),
    next_change: turns.next_change(turn, seat.contest.schedule, now),
  }
}

export mutation start(edit db: State, edit tx: Tx, brief: Brief) -> Text {
  if access.started_in_last_day(db, tx.user_id, tx.now) >= max_daily_contests {
    fail calls.invalid(
      "You can start up to {max_daily_contests} contests a day. Try again tomorrow."
    )
  }

  id = tx.new_id()
  invitation_code = tx.new_id()
  db.contests.insert(id, Contest { organizer_id: tx.user_id, brief, invitation_code })
  db.members.insert((id, tx.user_id), Member { joined_at: tx.now })
  id
}
