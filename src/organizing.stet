// How a contest moves along, by what its organizer does and at its deadline.
import calls { Seen }
import server/backend { Tx }
import server/jobs
import ./access
import ./reminders
import ./state { Contest, State, database }

const longest_vote = 365 * 24h

export mutation open_voting(edit db: State, edit tx: Tx, id: Text, ticks_due: Moment) {
  contest = access.own_contest(db, tx.user_id, id)
  if contest.schedule is not :gathering {
    fail calls.invalid("The voting has already been opened.")
  }

  if db.ideas.count_under(id) < 2 {
    fail calls.invalid("Wait until there are at least two ideas to vote on.")
  }

  check_deadline(ticks_due, tx.now)
  db.contests.put(id, Contest { ..contest, schedule: :voting(ticks_due) })
  reminders.remind_everyone(edit db, id, tx.now)
}

// The close moves by as much as the deadline does.
export mutation extend(edit db: State, edit tx: Tx, id: Text, ticks_due: Moment) {
  contest = access.own_contest(db, tx.user_id, id)
  if ticks_due <= running_deadline(contest, tx.now) {
    fail calls.invalid("Choose a time that's later than the current deadline.")
  }

  check_deadline(ticks_due, tx.now)
  db.contests.put(id, Contest { ..contest, schedule: :voting(ticks_due) })
}

// `unfinished` is how many voters the organizer was told would lose their vote.
export mutation close(edit db: State, edit tx: Tx, id: Text, unfinished: Seen<Int>) {
  contest = access.own_contest(db, tx.user_id, id)
  _ = running_deadline(contest, tx.now)
  unfinished.check_unchanged(
    db.ticks.count_under(id) - db.recalls.count_under(id),
    message: "Someone has just voted. Check the numbers, and then try again.",
  )
  db.contests.put(id, Contest { ..contest, schedule: :closed(tx.now) })
  reminders.remind_everyone(edit db, id, tx.now)
}

// Runs until the server stops.
pub fn close_when_due() {
  jobs.when_due(database, db => db.contests.times(it => it.closes), save_close)
}

// The members' reminders are already set for this time.
pub fn save_close(edit db: State, edit tx: Tx, id: Str) {
  contest = db.contests.get(id) else panic("a contest that's due is there")
  at = contest.schedule.closes_at() else panic("only a vote is ever due")
  if tx.now >= at {
    db.contests.put(id, Contest { ..contest, schedule: :closed(at) })
  }
}

// Returns when ticks are due, or fails if the vote isn't under way.
fn running_deadline(contest: Contest, now: Moment) -> Moment {
  if contest.schedule.phase(now) is :closed {
    fail calls.invalid("This contest has already closed.")
  }

  :voting(ticks_due) = contest.schedule else fail calls.invalid("The voting hasn't opened yet.")
  ticks_due
}

pub fn check_deadline(due: Moment, now: Moment) {
  if due <= now { fail calls.invalid("That time has already passed.") }
  if due > now + longest_vote { fail calls.invalid("Choose a time within the next year.") }
}
