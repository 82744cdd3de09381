// Emails that tell a member when it's their turn, since a vote only counts if they come back. These
// never have any of the names in them.
import error
import smtp
import server/backend { Tx }
import server/jobs
import server/mail
import ./mail_settings { Mailer }
import ./state { MemberKey, Reminder, State, database }
import ./turns { Turn }

pub fn remind_everyone(edit db: State, contest_id: Str, at: Moment) {
  for member in db.members.all().under(contest_id).keys() {
    db.reminders.put(member, Reminder { at })
  }
}

// Runs until the server stops.
pub fn queue_when_due() {
  jobs.when_due(database, db => db.reminders.times(it => it.due), queue)
}

// Each job holds a contest's id and a user's, with a space between them.
data Emails {}

Emails is jobs.Queue { name = "reminders" }

// The member's next reminder is for the end of their wait, or else for the close.
fn queue(edit db: State, edit tx: Tx, member: MemberKey) {
  db.reminders.remove(member)
  schedule = db.contests.get(member.0)?.schedule else return
  Emails {}.add(edit tx, member.0, "{member.0} {member.1}")

  next = if turns.turn_of(db, member, schedule, tx.now) is :wait(until) {
    some(until)
  } else {
    schedule.closes_at()
  }

  if next is some(at) and at > tx.now { db.reminders.put(member, Reminder { at }) }
}

table subject_for(turn: Turn, is_closed: Bool) -> Str? {
  :tick                                   | _     => "The voting is open"
  :recall                                 | false => "Which names do you remember?"
  :recall or :finished(_) or :missed_vote | true  => "The results are in"
  _                                       | _     => none
}

// Runs until the server stops. If the settings for mail are wrong, account_mail logs why.
pub fn send_queued() {
  (mailer, site_url) = (mail_settings.mailer(), mail_settings.site_url()) catch _ { return }
  Emails {}.run_calls(database, :one_peer, job => send(mailer, site_url, job.value))
}

// The member's turn is looked up at each try, so nobody is asked for what they've already done.
fn send(mailer: Mailer, site_url: Href, ids: Str) {
  (contest_id, some(user_id)) = ids.cut(' ') else panic("`queue` saves two ids")
  db = database.state()
  contest = db.contests.get(contest_id) else return
  account = database.members().get(user_id) else return
  if account.disabled { return }

  now = Clock.now()
  turn = turns.turn_of(db, (contest_id, user_id), contest.schedule, now)
  subject = subject_for(turn, contest.schedule.phase(now) is :closed) else return
  link: Href = "{site_url}/contests/{contest_id}"
  deliver(
    mailer,
    account.name,
    subject,
    "You're helping to name “{contest.brief.title}”.\n\n{link}\n",
  )
}

// If this fails, the job is tried again later.
fn deliver(mailer: Mailer, to: Str, subject: Str, text: Str) {
  address = smtp.Address.parse_international(to) else fail jobs.give_up(error.other("bad address"))
  message = smtp.Mail {
    sender: smtp.Mailbox { name: "The Name That Sticks", address: mailer.sender },
    to: [smtp.Mailbox { name: "", address }],
    subject,
    text,
  }

  with mail.Transport = mailer.relay { jobs.require_sent(mail.try_send("", message)) }
}
