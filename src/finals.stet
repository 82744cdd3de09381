// A final, which settles a tie between the leaders.
part proofs/finals

import calls { Seen }
import sha256
import server/backend { Tx }
import server/jobs
import server/private_rows { Private }
import ./access { Seat }
import ./decisions { Decision }
import ./entries
import ./facts
import ./final_emails
import ./organizing
import ./results { Results }
import ./secrets
import ./state { Answer, Final, FinalKey, MemberKey, Pick, State, database }

// `tied` is the names that the organizer was told would be in it.
export mutation open(edit db: State, edit tx: Tx, id: Text, due: Moment, tied: Seen<List<Text>>) {
  claim if succeeds {
    any (key, final) in db.finals.entries() {
      key.0 == id
        and not (old db).finals.has(key)
        and final.due == due
        and is_among_leaders(old db, (id, (old tx).user_id), final)
        and has_new_names(old db, id, final)
    }
  }

  claim identical(db, State { ..old db, finals: db.finals })

  // These are what the proof of `State.rules` needs to know.
  claim if succeeds {
    (old db).contests.row(id) is some(contest)
      and contest.organizer_id == tx.user_id
      and contest.schedule is :closed(_)
      and not facts.owes_recall(db, (id, tx.user_id))
      and (old db).finals.find(it => it.running_in, id) is none
      and tx.now < due <= tx.now + 365 * 24h
  }

  claim if succeeds {
    every key: FinalKey {
      db.finals.row(key) == (old db).finals.row(key)
        or (key.0 == id
          and not (old db).finals.has(key)
          and db.finals.row(key) is some(added)
          and added.due == due
          and not added.has_ended
          and added.member_ids == db.members.all().under(id).keys().map(it => it.1))
    }
  }

  seat = access.organizer_seat(db, tx.user_id, id)
  access.check_has_results(db, seat)
  if access.running_final(db, seat) is not none {
    fail calls.invalid("A final is already under way.")
  }

  organizing.check_deadline(due, tx.now)
  (final_id, seed) = (tx.new_id(), tx.new_id())
  member_ids = db.members.all().under(id).keys().map(key => key.1)
  final = final_for_tie(db, seat, tied, seed, due, member_ids)
  db.finals.insert((id, final_id), final)
  final_emails.queue(edit tx, (id, final_id), final)
}

fn final_for_tie(
  db: State,
  seat: Seat,
  tied: Seen<List<Text>>,
  seed: Str,
  due: Moment,
  member_ids: [Text],
) -> Final {
  proved require not facts.has_running_final(db, seat.contest_id)
  claim if succeeds {
    result.due == due and result.member_ids == member_ids and not result.has_ended
  }

  claim if succeeds {
    is_among_leaders(db, seat.key(), result) and has_new_names(db, seat.contest_id, result)
  }

  shown = results.of(db, seat)
  decision = decisions.of(db, seat, shown.ranking)
  :tied(leaders) = decision.verdict else fail calls.invalid("There's no tie to settle.")
  tied.check_unchanged(
    leaders,
    message: "The leaders have changed. Check them, and then try again.",
  )

  leading = secrets.list(db, seat).filter(entry => leaders.has(entry.name))
  choiceless_ids = member_ids.filter(member => leading.all(entry => entry.author_ids.has(member)))
  finalists = Private(seat.user_id, Answer { names: drawn_by_lot(leaders, seed) })
  final = Final { due, finalists, member_ids, choiceless_ids }
  proof tie_makes_a_final(db, seat.key(), shown, decision, final)
  final
}

// The seed can't be guessed, and isn't kept.
fn drawn_by_lot(names: [Text], seed: Str) -> List<Text> {
  claim is_permutation(result, names)

  names.sorted_by(name => sha256.sha256("{seed} {name}"))
}

// No name is in two finals, so a request that comes late can't count in the next one.
export mutation pick(edit db: State, edit tx: Tx, id: Text, name: Text) {
  spec picker_id = (old tx).user_id

  // What's saved is the name that was sent, which is a finalist and isn't their own.
  claim if succeeds {
    any (key, final) in (old db).finals.entries() {
      key.0 == id
        and not final.has_ended
        and facts.matches_a_finalist(final, name)
        and facts.pick_of(db, key, picker_id) == name
    }
  }

  claim if succeeds {
    facts.key_of(name) is some(letters) and not facts.is_author(old db, id, picker_id, letters)
  }

  claim identical(db, State { ..old db, picks: db.picks })

  seat = access.seat(db, tx.user_id, id)

  // This comes first, so that a voter who owes their recall can't test guesses against the list.
  (key, final) = access.final_to_pick_in(db, seat, tx.now)
  list = secrets.list(db, seat)
  if not secrets.finalists(db, seat, final, list.map(entry => entry.name)).has(name) {
    fail calls.invalid("That name isn't in the final.")
  }

  if not list.any(it => it.name == name and not it.author_ids.has(seat.user_id)) {
    fail calls.invalid("You can't pick a name that you suggested.")
  }

  spec running = (key, final)
  prove db.finals.entries().has(running)
  db.picks.insert((key.0, key.1, seat.user_id), Private(seat.user_id, Pick { name }))
  prove facts.pick_of(db, running.0, picker_id) == name
}

export mutation end_early(edit db: State, edit tx: Tx, id: Text, final_id: Text) {
  claim if succeeds { db.finals.row((id, final_id))?.has_ended == true }
  claim identical(db, State { ..old db, finals: db.finals })

  seat = access.organizer_seat(db, tx.user_id, id)
  access.check_has_results(db, seat)
  final = db.finals.get((id, final_id)) else fail calls.not_found()
  if final.has_ended { fail calls.invalid("That final has already ended.") }
  db.finals.put((id, final_id), Final { ..final, has_ended: true })
}

// Runs until the server stops.
pub fn end_when_due() {
  jobs.when_due(database, db => db.finals.times(it => it.ends), save_end)
}

// This adds no rows, so that a server that's full can still save it.
pub fn save_end(edit db: State, edit tx: Tx, key: FinalKey) {
  final = db.finals.get(key) else panic("a final that's due is there")
  if tx.now >= final.due {
    tx.allow_when_full()
    db.finals.put(key, Final { ..final, has_ended: true })
  }
}

// ## What a new final has to be

// Whether it's among just the names that the organizer's results show as tied.
spec fn is_among_leaders(db: State, organizer: MemberKey, final: Final) -> Bool {
  opaque

  any shown: Results {
    any decision: Decision { is_for_tie(db, organizer, shown, decision, final) }
  }
}

spec fn is_for_tie(
  db: State,
  organizer: MemberKey,
  shown: Results,
  decision: Decision,
  final: Final,
) -> Bool {
  results.are_right(db, organizer.0, shown)
    and decisions.is_right(db, organizer, shown.ranking, decision)
    and decision.verdict is :tied(leaders)
    and every name: Text { facts.is_finalist(final, name) == leaders.has(name) }
}

spec fn has_new_names(db: State, contest_id: Str, final: Final) -> Bool {
  opaque

  every (key, earlier) in db.finals.entries() {
    if key.0 == contest_id {
      every name: Text {
        not (facts.is_finalist(earlier, name) and facts.is_finalist(final, name))
      }
    }
  }
}
