// Proves that a close or a final's end that's due gets saved, and that members are then shown its
// result. Each function runs a job's step on a row that's due. Nothing calls them.
//
// The jobs are `organizing.close_when_due` and `finals.end_when_due`. `add_keys` in state.stet
// claims that each such row is in the index that its job watches.
import server/backend { Now, Tx, User }
import server/store
import ../facts
import ../finals
import ../organizing
import ../overview
import ../rules
import ../state { FinalKey, MemberKey, State }

fn is_close_due(db: State, id: Str, now: Moment) -> Bool {
  db.contests.get(id)?.schedule is some(:voting(ticks_due)) and now >= ticks_due + 48h
}

fn is_end_due(db: State, key: FinalKey, now: Moment) -> Bool {
  db.finals.get(key) is some(final) and not final.has_ended and now >= final.due
}

// The step can't fail, panic or leave the contest open.
pub fn due_close_is_saved(edit db: State, edit tx: Tx, id: Text) -> Bool fails nothing {
  claim result
  claim never panics except [store.panic_key_has_wrong_type]

  if not is_close_due(db, id, tx.now) { return true }
  was_discarded = tx.saves_nothing()
  organizing.save_close(edit db, edit tx, id)
  db.contests.get(id)?.schedule is some(:closed(_)) and tx.saves_nothing() == was_discarded
}

pub fn due_end_is_saved(edit db: State, edit tx: Tx, key: FinalKey) -> Bool fails nothing {
  claim result
  claim never panics except [store.panic_key_has_wrong_type]

  if not is_end_due(db, key, tx.now) { return true }
  was_discarded = tx.saves_nothing()
  finals.save_end(edit db, edit tx, key)
  db.finals.get(key)?.has_ended == true and tx.saves_nothing() == was_discarded
}

// No rule refuses the step, and every member who owes no recall then gets the results.
pub fn due_close_gives_results(
  edit db: State,
  edit tx: Tx,
  user: User,
  now: Now,
  id: Text,
) -> ProofOnly<Bool> fails nothing {
  claim result

  if not is_close_due(db, id, tx.now) { return proof_only(true) }
  before = copy db
  organizing.save_close(edit db, edit tx, id)
  if not passes_guards(before, db, tx) { return proof_only(false) }

  spec is_owed = is_owed_results(before, (id, user.id))
  shown = overview.show(user, now, db, id) catch _ { return proof_only(not is_owed) }
  proof_only(if is_owed { shown.step is :results(_, _) })
}

// No rule refuses the step, and every member who has the results then finds that final among those
// that have ended.
pub fn due_end_gives_totals(
  edit db: State,
  edit tx: Tx,
  user: User,
  now: Now,
  key: FinalKey,
) -> ProofOnly<Bool> fails nothing {
  claim result

  if not is_end_due(db, key, tx.now) { return proof_only(true) }
  before = copy db
  finals.save_end(edit db, edit tx, key)
  if not passes_guards(before, db, tx) { return proof_only(false) }

  spec is_closed = before.contests.get(key.0)?.schedule is some(:closed(_))
  spec is_owed = is_closed and is_owed_results(before, (key.0, user.id))
  shown = overview.show(user, now, db, key.0) catch _ { return proof_only(not is_owed) }
  prove db.finals.row(key) is some(final) and db.finals.entries().has((key, final))
  proof_only(
    if is_owed {
      shown.step is :results(_, decision) and decision.ended.any(it => it.id == key.1)
    }
  )
}

spec fn is_owed_results(db: State, member: MemberKey) -> Bool {
  db.members.has(member) and not facts.owes_recall(db, member)
}

// The rest of `State.rules` is proved for every change. A new `guard_rule` belongs here too.
fn passes_guards(before: State, after: State, tx: Tx) -> Bool {
  rules.names_are_own(before, after, tx.user_id)
    and rules.new_contests_are_limited(before, after, tx.now)
}
