// Writing and sending a contest's emails. reminders.stet and final_emails.stet decide which are
// due. The only names in them are those in a headline.
import error
import smtp
import server/jobs
import server/mail
import ../share/one_line
import ./access
import ./headlines { Headline }
import ./mail_settings { Mailer }
import ./state { MemberKey, State, database }

pub data Email {
  to: MemberKey,
  subject: Text,
  note: Text = "",             // a sentence to follow the first
  has_headline: Bool = false,  // if its reader may see one
}

// Runs until the server stops. At each try, `email_for` says what a job should send now, if
// anything. If the settings for mail are wrong, account_mail logs why.
pub fn send_queued<Q: jobs.Queue>(
  queue: Q,
  email_for: concurrent fn(State, Q.Value) -> Email? fails error.Error,
) {
  (mailer, site_url) = (mail_settings.mailer(), mail_settings.site_url()) catch _ { return }
  queue.run_calls(database, :one_peer, job => {
    db = database.state()
    email = email_for(db, job.value) else return
    deliver(mailer, email, body_of(db, email, site_url))
  })
}

fn body_of(db: State, email: Email, site_url: Href) -> Text {
  (contest_id, user_id) = email.to
  seat = access.seat(db, user_id, contest_id) catch _ {
    panic("nobody leaves once the voting opens")
  }

  title = one_line.of(seat.contest.brief.title)
  headline = if email.has_headline { headlines.of(db, seat) } else { none }
  link: Href = "{site_url}/contests/{contest_id}"
  "You're helping to name “{title}”.{email.note}\n\n{paragraph_for(headline)}{link}\n"
}

fn paragraph_for(headline: Headline?) -> Text {
  Headline { line, has_winner } = headline else return ""
  if has_winner { "{line}\nThis can change if the name is ruled out.\n\n" } else { "{line}\n\n" }
}

// If this fails, the job is tried again later.
fn deliver(mailer: Mailer, email: Email, body: Text) {
  account = database.members().get(email.to.1) else return
  if account.disabled { return }

  address = smtp.Address.parse_international(account.name)
    else fail jobs.give_up(error.other("bad address"))
  message = smtp.Mail {
    sender: smtp.Mailbox { name: "The Name That Sticks", address: mailer.sender },
    to: [smtp.Mailbox { name: "", address }],
    subject: email.subject,
    text: body,
  }

  with mail.Transport = mailer.relay { jobs.require_sent(mail.try_send("", message)) }
}
