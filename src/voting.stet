// A voter's two turns: ticking the names that they like, and recalling names a day later.
import calls
import server/backend { Tx }
import server/private_rows { Private }
import ../share/limits { max_ideas }
import ../share/schedule { forgetting_time }
import ./access
import ./entries { Entry }
import ./facts
import ./secrets
import ./state { Answer, Recall, Reminder, State, Ticks }

// This leaves room for a name that's typed with more spaces or punctuation than it had.
const max_guess_length = 100

// A voter who likes none of the names can submit no ticks, and still recalls.
export mutation tick(edit db: State, edit tx: Tx, id: Text, names: List<Text>) {
  // Just the names that were sent are saved.
  claim if succeeds {
    facts.ticked(db, (id, tx.user_id)) is some(saved)
      and every name: Text { saved.names.has(name) == names.has(name) }
  }

  seat = access.seat(db, tx.user_id, id)

  // This comes first, so that a voter who is waiting can't test guesses against the list.
  access.check_may_tick(db, seat, tx.now)
  check_count(names)
  liked = checked_ticks(secrets.list(db, seat), seat.user_id, names)
  db.ticks.insert(seat.key(), Ticks { at: tx.now, liked: Private(seat.user_id, liked) })
  db.reminders.put(seat.key(), Reminder { at: tx.now + forgetting_time })
}

fn checked_ticks(list: [Entry], voter_id: Str, names: [Text]) -> Answer {
  proved require list.all_distinct(entry => entry.name)

  // This compares every name with every entry, while everyone else's saves wait.
  proved require names.size <= max_ideas

  // Any choice of other people's names is accepted, and nothing else is.
  spec are_others = every name in names {
    any entry in list { entry.name == name and not entry.author_ids.has(voter_id) }
  }

  claim succeeds == (are_others and names.all_distinct(name => name))
  claim if succeeds {
    every name: Text { result.names.has(name) == names.has(name) }
  }

  ticked = list.filter(entry => names.has(entry.name))

  // Comparing the sizes is enough, since no name is listed twice.
  proof pigeonhole(ticked, entry => entry.name, names)
  prove if are_others and names.all_distinct(name => name) { names.size <= ticked.size } by {
    pigeonhole(names, name => name, ticked.map(entry => entry.name))
  }

  if ticked.size != names.size {
    fail calls.invalid("Tick only names that are on the list, once each.")
  }

  if ticked.any(entry => entry.author_ids.has(voter_id)) {
    fail calls.invalid("You can't tick a name that you suggested.")
  }

  Answer { names: ticked.map(entry => entry.name) }
}

// Nothing here reads the list, so a refusal can't tell the voter whether a guess was right.
export mutation recall(edit db: State, edit tx: Tx, id: Text, names: List<Text>) {
  spec voter = (id, (old tx).user_id)
  spec is_member = (old db).contests.has(id) and (old db).members.has(voter)
  spec has_waited = (old db).ticks.row(voter) is some(ticks) and (old tx).now >= ticks.at + 24h
  spec fits = names.size <= 200 and every name in names { name.char_count() <= 100 }

  // No attempt is refused for what it guesses, or for coming after the close.
  claim succeeds == (is_member and has_waited and fits and not (old db).recalls.has(voter))
  claim if succeeds { facts.typed(db, voter)?.names == names }

  seat = access.seat(db, tx.user_id, id)
  access.check_may_recall(db, seat, tx.now)
  check_count(names)
  if names.any(name => name.char_count() > max_guess_length) {
    fail calls.invalid("One of those is too long to be a name. Put each on its own line.")
  }

  typed = Private(seat.user_id, Answer { names })
  db.recalls.insert(seat.key(), Recall { is_in_time: seat.phase(tx.now) != :closed, typed })
}

fn check_count(names: [Text]) {
  if names.size > max_ideas {
    fail calls.invalid("No list has more than {max_ideas} names.")
  }
}
