// Proves that a reply doesn't give away a secret. Each function makes a call, changes the secret,
// and makes it again. Nothing calls them.
part proofs/privacy

import calls { Seen }
import server/backend { Now, Tx, User }
import server/private_rows { Private }
import ./access { Seat }
import ./decisions
import ./entries
import ./results { RankedName }
import ./facts
import ./finals
import ./overview
import ./recaps
import ./rulings
import ./scoring
import ./secrets
import ./state { Answer, Idea, IdeaKey, MemberKey, Pick, PickKey, Reason, Recall, State, Ticks }

type Outcome<T, E> = replied(T) | refused(E)

fn outcome<T, E>(query: fn() -> T fails E) -> Outcome<T, E> {
  :replied(query() catch refusal { return :refused(refusal) })
}

// Before the close, what someone else ticked makes no difference to a member's reply.
pub fn ticks_are_hidden(
  edit db: State,
  user: User,
  now: Now,
  id: Text,
  voter: MemberKey,
  liked: Private<Answer>,
) -> ProofOnly<Bool> fails nothing {
  claim result

  is_closed = db.contests.get(id) is some(contest) and contest.schedule is :closed(_)
  if voter.1 == user.id or is_closed { return proof_only(true) }

  before = outcome(() => overview.show(user, now, db, id))
  if db.ticks.get(voter) is some(ticks) { db.ticks.put(voter, Ticks { ..ticks, liked }) }
  after = outcome(() => overview.show(user, now, db, id))
  proof_only(identical(before, after))
}

// Before the close, what someone else typed makes no difference to a member's reply.
pub fn recalls_are_hidden(
  edit db: State,
  user: User,
  now: Now,
  id: Text,
  voter: MemberKey,
  typed: Private<Answer>,
) -> ProofOnly<Bool> fails nothing {
  claim result

  is_closed = db.contests.get(id) is some(contest) and contest.schedule is :closed(_)
  if voter.1 == user.id or is_closed { return proof_only(true) }

  before = outcome(() => overview.show(user, now, db, id))
  if db.recalls.get(voter) is some(recall) { db.recalls.put(voter, Recall { ..recall, typed }) }
  after = outcome(() => overview.show(user, now, db, id))
  proof_only(identical(before, after))
}

// No name on the list makes a difference to the reply for a voter who owes their recall.
pub fn names_are_hidden(
  edit db: State,
  user: User,
  now: Now,
  id: Text,
  key: IdeaKey,
  other: Private<Idea>,
) -> ProofOnly<Bool> fails nothing {
  proved require facts.owes_recall(db, (id, user.id)) and db.ideas.has(key)
  claim result

  before = outcome(() => overview.show(user, now, db, id))
  db.ideas.put(key, other)
  after = outcome(() => overview.show(user, now, db, id))
  proof_only(identical(before, after))
}

// Until a final has ended, what someone else picked makes no difference to a member's reply.
pub fn picks_are_hidden(
  edit db: State,
  user: User,
  now: Now,
  id: Text,
  key: PickKey,
  other: Private<Pick>,
) -> ProofOnly<Bool> fails nothing {
  claim result

  has_ended = db.finals.get((key.0, key.1))?.has_ended == true
  if key.2 == user.id or has_ended or not db.picks.has(key) { return proof_only(true) }

  before = outcome(() => overview.show(user, now, db, id))
  db.picks.put(key, other)
  if db.contests.has(id) and db.members.has((id, user.id)) {
    seat = access.seat(db, user.id, id) catch _ { return proof_only(false) }
    proof results_ignore_pick(old db, db, seat, key)
  }

  after = outcome(() => overview.show(user, now, db, id))
  proof_only(identical(before, after))
}

// No ruling, final or pick makes a difference to the reply for a voter who owes their recall.
pub fn settling_is_hidden(
  db: State,
  user: User,
  now: Now,
  id: Text,
  other: State,
) -> ProofOnly<Bool> fails nothing {
  proved require facts.owes_recall(db, (id, user.id))
  claim result

  changed = State {
    ..copy db,
    rulings: copy other.rulings,
    finals: copy other.finals,
    picks: copy other.picks,
  }

  before = outcome(() => overview.show(user, now, db, id))
  after = outcome(() => overview.show(user, now, changed, id))
  proof_only(identical(before, after))
}

pub type Attempt =
  | rule_out(name: Text, reason: Reason)
  | open(due: Moment, tied: Seen<List<Text>>)
  | pick(name: Text)
  | end_early(final_id: Text)

fn make(edit db: State, edit tx: Tx, id: Text, attempt: Attempt) {
  match attempt {
    :rule_out(name, reason) => rulings.rule_out(edit db, edit tx, id, name, reason)
    :open(due, tied) => finals.open(edit db, edit tx, id, due, tied)
    :pick(name) => finals.pick(edit db, edit tx, id, name)
    :end_early(final_id) => finals.end_early(edit db, edit tx, id, final_id)
  }
}

// A voter who owes their recall is refused each of those, and in the same way whatever they ask,
// and whatever the names, rulings, finals and picks are.
pub fn refusals_are_alike(
  edit db: State,
  edit tx: Tx,
  id: Text,
  first: Attempt,
  second: Attempt,
  edit other: State,
) -> ProofOnly<Bool> fails nothing {
  proved require facts.owes_recall(db, (id, tx.user_id))
  proved require (first is :pick(_)) == (second is :pick(_))
  claim result

  (other.contests, other.members) = (copy db.contests, copy db.members)
  (other.ticks, other.recalls) = (copy db.ticks, copy db.recalls)

  before = outcome(() => make(edit db, edit tx, id, first))
  after = outcome(() => make(edit other, edit tx, id, second))
  proof_only(before is :refused(_) and identical(before, after))
}
