// Emails that tell a member when it's their turn, since a vote only counts if they come back. The
// only names in them are those in a headline.
import error
import json { Json }
import smtp
import server/backend { Tx }
import server/jobs
import server/mail
import ../share/one_line
import ./access
import ./headlines { Headline }
import ./mail_settings { Mailer }
import ./state { FinalKey, MemberKey, Reminder, State, database }
import ./turns { Turn }

pub fn remind_everyone(edit db: State, contest_id: Str, at: Moment) {
  for member in db.members.all().under(contest_id).keys() {
    db.reminders.put(member, Reminder { at })
  }
}

// Runs until the server stops.
pub fn queue_when_due() {
  jobs.when_due(database, db => db.reminders.times(it => it.due), queue)
}

// Each job holds a contest's id and a user's, with a space between them.
data Emails {}

Emails is jobs.Queue { name = "reminders" }

// The member's next reminder is for the end of their wait, or else for the close.
fn queue(edit db: State, edit tx: Tx, member: MemberKey) {
  db.reminders.remove(member)
  schedule = db.contests.get(member.0)?.schedule else return
  Emails {}.add(edit tx, member.0, "{member.0} {member.1}")

  next = if turns.turn_of(db, member, schedule, tx.now) is :wait(until) {
    some(until)
  } else {
    schedule.closes_at()
  }

  if next is some(at) and at > tx.now { db.reminders.put(member, Reminder { at }) }
}

table subject_for(turn: Turn, is_closed: Bool) -> Str? {
  :tick                                   | _     => "The voting is open"
  :recall                                 | false => "Which names do you remember?"
  :recall or :finished(_) or :missed_vote | true  => "The results are in"
  _                                       | _     => none
}

// Runs until the server stops. If the settings for mail are wrong, account_mail logs why.
pub fn send_queued() {
  (mailer, site_url) = (mail_settings.mailer(), mail_settings.site_url()) catch _ { return }
  Emails {}.run_calls(database, :one_peer, job => send(mailer, site_url, job.value))
}

// The member's turn is looked up at each try, so nobody is asked for what they've already done.
fn send(mailer: Mailer, site_url: Href, ids: Str) {
  (contest_id, some(user_id)) = ids.cut(' ') else panic("`queue` saves two ids")
  db = database.state()
  contest = db.contests.get(contest_id) else return
  now = Clock.now()
  turn = turns.turn_of(db, (contest_id, user_id), contest.schedule, now)
  is_closed = contest.schedule.phase(now) is :closed
  subject = subject_for(turn, is_closed) else return

  // The close comes due with its reminders, and there's no winner to name until it's saved.
  if is_closed and contest.schedule is not :closed(_) { fail jobs.again_in(5s) }

  member = (contest_id, user_id)
  deliver(mailer, site_url, member, contest.brief.title, subject, headline_for(db, member))
}

// ## Finals

data FinalEmail { contest_id: Text, final_id: Text, user_id: Text, has_ended: Bool }

FinalEmail is Json { is_saved = true }

data FinalEmails {}

FinalEmails is jobs.Queue {
  name = "finals"
  Value = FinalEmail
}

pub fn announce_final(edit tx: Tx, key: FinalKey, member_ids: [Text], has_ended: Bool = false) {
  for user_id in member_ids {
    FinalEmails {}.add(edit tx, key.0, FinalEmail {
      contest_id: key.0,
      final_id: key.1,
      user_id,
      has_ended,
    })
  }
}

// Runs until the server stops.
pub fn send_announcements() {
  (mailer, site_url) = (mail_settings.mailer(), mail_settings.site_url()) catch _ { return }
  FinalEmails {}.run_calls(database, :one_peer, job => announce(mailer, site_url, job.value))
}

// Nobody is asked to a final that ended while the mail was held up.
fn announce(mailer: Mailer, site_url: Href, email: FinalEmail) {
  db = database.state()
  contest = db.contests.get(email.contest_id) else return
  if db.finals.get((email.contest_id, email.final_id))?.has_ended != email.has_ended { return }

  member = (email.contest_id, email.user_id)
  subject = if email.has_ended { "The final has ended" } else { "The final is open" }
  owes_recall = turns.owes_recall(db, member)
  note = if owes_recall { " You'll see the final once you've saved your recall." } else { "" }
  headline = if email.has_ended { headline_for(db, member) } else { none }
  deliver(mailer, site_url, member, contest.brief.title, subject, headline, note: note)
}

// ## Sending

fn headline_for(db: State, member: MemberKey) -> Headline? {
  seat = access.seat(db, member.1, member.0) catch _ {
    panic("nobody leaves once the voting opens")
  }

  headlines.of(db, seat)
}

fn paragraph_for(headline: Headline?) -> Text {
  Headline { line, has_winner } = headline else return ""
  if has_winner { "{line}\nThis can change if the name is ruled out.\n\n" } else { "{line}\n\n" }
}

// If this fails, the job is tried again later.
fn deliver(
  mailer: Mailer,
  site_url: Href,
  to: MemberKey,
  title: Str,
  subject: Str,
  headline: Headline?,
  note: Str = "",
) {
  (contest_id, user_id) = to
  account = database.members().get(user_id) else return
  if account.disabled { return }

  link: Href = "{site_url}/contests/{contest_id}"
  address = smtp.Address.parse_international(account.name)
    else fail jobs.give_up(error.other("bad address"))
  message = smtp.Mail {
    sender: smtp.Mailbox { name: "The Name That Sticks", address: mailer.sender },
    to: [smtp.Mailbox { name: "", address }],
    subject,
    text: "You're helping to name “{one_line.of(title)}”.{note}\n\n{paragraph_for(headline)}{link}\n",
  }

  with mail.Transport = mailer.relay { jobs.require_sent(mail.try_send("", message)) }
}
