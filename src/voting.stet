// A voter's two turns: ticking the names that they like, and recalling names a day later.
import calls
import server/backend { Tx }
import server/private_rows { Private }
import ./access
import ./entries { Entry }
import ./state { Answer, State, Ticks }

// A voter who likes none of the names can submit no ticks, and still recalls.
export mutation tick(edit db: State, edit tx: Tx, id: Text, names: List<Text>) {
  seat = access.seat(db, tx.user_id, id)

  // This comes first, so that a voter who is waiting can't test guesses against the list.
  access.check_may_tick(db, seat, tx.now)
  liked = checked_ticks(access.list(db, seat), seat.user_id, names)
  db.ticks.insert(seat.key(), Ticks { at: tx.now, liked: Private(seat.user_id, liked) })
}

fn checked_ticks(list: [Entry], voter_id: Str, names: [Text]) -> Answer {
  ticked = list.filter(entry => names.has(entry.name))
  if ticked.size != names.size {
    fail calls.invalid("Tick only names that are on the list, once each.")
  }

  if ticked.any(entry => entry.author_ids.has(voter_id)) {
    fail calls.invalid("You can't tick a name that you suggested.")
  }

  Answer { names: ticked.map(entry => entry.name) }
}
