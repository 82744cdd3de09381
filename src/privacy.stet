// Proves that the contest's query doesn't give away a secret. Each function runs the query, changes
// the secret, and runs it again. Nothing calls them.
import server/backend { Now, User }
import server/private_rows { Private }
import ./overview
import ./state { Answer, Idea, IdeaKey, MemberKey, Recall, State, Ticks }

type Outcome<T, E> = replied(T) | refused(E)

fn outcome<T, E>(query: fn() -> T fails E) -> Outcome<T, E> {
  :replied(query() catch refusal { return :refused(refusal) })
}

// Before the close, what someone else ticked makes no difference to a member's reply.
pub fn ticks_are_hidden(
  edit db: State,
  user: User,
  now: Now,
  id: Text,
  voter: MemberKey,
  liked: Private<Answer>,
) -> ProofOnly<Bool> fails nothing {
  claim result

  is_closed = db.contests.get(id) is some(contest) and contest.schedule is :closed(_)
  if voter.1 == user.id or is_closed { return proof_only(true) }

  before = outcome(() => overview.show(user, now, db, id))
  if db.ticks.get(voter) is some(ticks) { db.ticks.put(voter, Ticks { ..ticks, liked }) }
  after = outcome(() => overview.show(user, now, db, id))
  proof_only(identical(before, after))
}

// Before the close, what someone else typed makes no difference to a member's reply.
pub fn recalls_are_hidden(
  edit db: State,
  user: User,
  now: Now,
  id: Text,
  voter: MemberKey,
  typed: Private<Answer>,
) -> ProofOnly<Bool> fails nothing {
  claim result

  is_closed = db.contests.get(id) is some(contest) and contest.schedule is :closed(_)
  if voter.1 == user.id or is_closed { return proof_only(true) }

  before = outcome(() => overview.show(user, now, db, id))
  if db.recalls.get(voter) is some(recall) { db.recalls.put(voter, Recall { ..recall, typed }) }
  after = outcome(() => overview.show(user, now, db, id))
  proof_only(identical(before, after))
}

// No name on the list makes a difference to the reply for a voter who owes their recall.
pub fn names_are_hidden(
  edit db: State,
  user: User,
  now: Now,
  id: Text,
  key: IdeaKey,
  other: Private<Idea>,
) -> ProofOnly<Bool> fails nothing {
  claim result

  owes_recall = db.ticks.has((id, user.id)) and not db.recalls.has((id, user.id))
  if not (owes_recall and db.ideas.has(key)) { return proof_only(true) }

  before = outcome(() => overview.show(user, now, db, id))
  db.ideas.put(key, other)
  after = outcome(() => overview.show(user, now, db, id))
  proof_only(identical(before, after))
}
