// A mail to the listeners who have asked for one, when a week opens. The panel is only worth
// following if the same people come back.
import error
import smtp
import server/backend { Tx, User }
import server/jobs
import server/mail
import ./mail_settings { Mailer }
import ./roles
import ./state { database, State }

export query is_wanted(user: User, db: State) -> Bool { db.reminders.has(user.id) }

export mutation set_wanted(edit db: State, edit tx: Tx, is_on: Bool) {
  if is_on { db.reminders.put(tx.user_id, ()) } else { db.reminders.remove(tx.user_id) }
}

// Each job holds a listener's id.
data Reminders {}

Reminders is jobs.Queue { name = "reminders" }

// The whole mailing has one owner in the queue.
const mailing = "panel"

// Call this in the change that opens a week. It drops any mail that's left from the last one.
pub fn queue_all(db: State, edit tx: Tx) {
  Reminders {}.remove_for(edit tx, mailing)
  for listener_id in db.reminders.all().keys() { Reminders {}.add(edit tx, mailing, listener_id) }
}

// Runs until the server stops. account_mail.stet logs what's wrong with the settings.
pub fn send_queued() {
  (mailer, site_url) = (mail_settings.mailer(), mail_settings.site_url()) catch _ { return }
  Reminders {}.run_calls(database, :one_peer, job => send(mailer, site_url, job))
}

// A mail may be held up for days, so this checks that there's still a reason to send it.
fn send(mailer: Mailer, site_url: Href, job: jobs.Job<Text>) {
  (db, listener_id) = (database.state(), job.value)
  member = database.members().get(listener_id) else return
  week = db.weeks.get(db.latest_week()) else return
  if not week.is_open_at(Clock.now()) or not db.reminders.has(listener_id) { return }
  if member.disabled or roles.with_rank(member.role) is not :listener { return }

  address = smtp.Address.parse_international(member.name)
    else fail jobs.give_up(error.other("a listener's address can't be mailed"))
  message = smtp.Mail {
    sender: smtp.Mailbox { name: "", address: mailer.sender },
    to: [smtp.Mailbox { name: "", address }],
    subject: "Les titres de la semaine / This week's songs",
    text: reminder_text(site_url),
  }

  // Every try sends the same mail, so with the job's key a mailbox can hide a repeat.
  with mail.Transport = mailer.relay {
    jobs.require_sent(mail.try_send(job.idempotency_key, message))
  }
}

fn reminder_text(site_url: Href) -> Text {
  (home, account): (Href, Href) = ("{site_url}/", "{site_url}/account")
  """
    Une nouvelle semaine est ouverte. Donnez votre avis : {home}
    Pour ne plus recevoir ce rappel : {account}

    A new week is open. Have your say: {home}
    To stop these reminders: {account}
    """
}
