// The emails that tell a final's members that it has opened, and that it has ended.
import json { Json }
import server/backend { Tx }
import server/jobs
import ./emails { Email }
import ./state { Final, FinalKey, State, database }
import ./turns

data FinalEmail { contest_id: Text, final_id: Text, user_id: Text, has_ended: Bool }

FinalEmail is Json { is_saved = true }

data FinalEmails {}

FinalEmails is jobs.Queue {
  name = "finals"
  Value = FinalEmail
}

// Queues an email for each of its members, to say that it's open, or else that it has ended.
pub fn queue(edit tx: Tx, key: FinalKey, final: Final) {
  (contest_id, final_id) = key
  for user_id in final.member_ids {
    job = FinalEmail { contest_id, final_id, user_id, has_ended: final.has_ended }
    FinalEmails {}.add(edit tx, contest_id, job)
  }
}

// Runs until the server stops. The end is saved first and by itself, since a server that's full has
// no room for the emails.
pub fn queue_when_ended() {
  jobs.when_due(database, db => db.finals.times(it => it.announces), mark_and_queue)
}

fn mark_and_queue(edit db: State, edit tx: Tx, key: FinalKey) {
  final = db.finals.get(key) else panic("a final that's due is there")
  if not final.has_ended { panic("only a final that has ended is due") }
  db.finals.put(key, Final { ..final, is_announced: true })
  queue(edit tx, key, final)
}

// Runs until the server stops.
pub fn send_queued() { emails.send_queued(FinalEmails {}, email_for) }

// Nobody is asked to a final that ended while the mail was held up.
fn email_for(db: State, job: FinalEmail) -> Email? {
  if db.finals.get((job.contest_id, job.final_id))?.has_ended != job.has_ended { return none }

  to = (job.contest_id, job.user_id)
  subject = if job.has_ended { "The final has ended" } else { "The final is open" }
  owes_recall = turns.owes_recall(db, to)
  note = if owes_recall { " You'll see the final once you've saved your recall." } else { "" }
  Email { to, subject, note, has_headline: job.has_ended }
}
