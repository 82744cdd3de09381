// Emails that tell a member when it's their turn, since a vote only counts if they come back.
import server/backend { Tx }
import server/jobs
import ./emails { Email }
import ./state { MemberKey, Reminder, State, database }
import ./turns { Turn }

data Reminders {}

Reminders is jobs.Queue { name = "reminders" }

// A job is text and not a record, since every release has saved it that way. So one that's queued
// still goes out after an upgrade or a rollback. No id has a space.
fn job_for(member: MemberKey) -> Text { "{member.0} {member.1}" }

fn member_in(job: Str) -> MemberKey {
  (contest_id, some(user_id)) = job.cut(' ') else panic("a job has two ids")
  (contest_id, user_id)
}

pub fn remind_everyone(edit db: State, contest_id: Str, at: Moment) {
  for member in db.members.all().under(contest_id).keys() {
    db.reminders.put(member, Reminder { at })
  }
}

// Runs until the server stops.
pub fn queue_when_due() {
  jobs.when_due(database, db => db.reminders.times(it => it.due), queue)
}

// The member's next reminder is for the end of their wait, or else for the close.
fn queue(edit db: State, edit tx: Tx, member: MemberKey) {
  db.reminders.remove(member)
  schedule = db.contests.get(member.0)?.schedule else return
  Reminders {}.add(edit tx, member.0, job_for(member))

  next = if turns.turn_of(db, member, schedule, tx.now) is :wait(until) {
    some(until)
  } else {
    schedule.closes_at()
  }

  if next is some(at) and at > tx.now { db.reminders.put(member, Reminder { at }) }
}

// Runs until the server stops.
pub fn send_queued() { emails.send_queued(Reminders {}, email_for) }

// The member's turn is looked up at each try, so nobody is asked for what they've already done.
fn email_for(db: State, job: Text) -> Email? {
  member = member_in(job)
  schedule = try db.contests.get(member.0)?.schedule
  now = Clock.now()
  is_closed = schedule.phase(now) is :closed
  subject = try subject_for(turns.turn_of(db, member, schedule, now), is_closed)

  // The close comes due with its reminders, and there's no winner to name until it's saved.
  if is_closed and schedule is not :closed(_) { fail jobs.again_in(5s) }

  Email { to: member, subject, has_headline: true }
}

table subject_for(turn: Turn, is_closed: Bool) -> Str? {
  :tick                                   | _     => "The voting is open"
  :recall                                 | false => "Which names do you remember?"
  :recall or :finished(_) or :missed_vote | true  => "The results are in"
  _                                       | _     => none
}
