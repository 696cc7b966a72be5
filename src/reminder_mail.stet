// The mail that asks a guest for their expectations or their review. It never quotes an answer.
import error
import smtp
import server/backend { Tx }
import server/jobs
import server/mail
import ../share/stages { Stage }
import ./mail_settings { Mailer }
import ./state { database }

// Each job holds a trip's id.
data Reminders {}

Reminders is jobs.Queue { name = "reminders" }

pub fn queue(edit tx: Tx, trip_id: Str) { Reminders {}.add(edit tx, "lodge", trip_id) }

// Sends them until the server stops. `account_mail.send_links` logs what's wrong with the settings.
pub fn send_queued() {
  (mailer, site_url) = (mail_settings.mailer(), mail_settings.site_url()) catch _ { return }
  Reminders {}.run_calls(database, :one_peer, job => send(mailer, site_url, job.value))
}

// Each stage's subject and text.
table wording(stage: Stage) -> (Str, Str) {
  :upcoming => ("What do you expect of the lodge?", "Before the boat leaves, tell us what you expect.")
  else      => ("What did you find at the lodge?", "Now that you've stayed, tell us what you found.")
}

fn send(mailer: Mailer, site_url: Href, trip_id: Str) {
  // The guest may have answered or canceled since this was queued.
  if not database.state().awaits_answers(trip_id) { return }
  trip = database.state().trips.get(trip_id) else return
  member = database.members().get(trip.guest_id) else return
  address = smtp.Address.parse_international(member.name)
    else fail jobs.give_up(error.other("a guest's address can't be read"))

  (subject, text) = wording(trip.stage)
  link: Href = "{site_url}/?trip={trip_id}"
  message = smtp.Mail {
    sender: smtp.Mailbox { name: "", address: mailer.sender },
    to: [smtp.Mailbox { name: "", address }],
    subject,
    text: "{text} There are four questions, and it takes two minutes.\n\n{link}\n",
  }

  with mail.Transport = mailer.relay { jobs.require_sent(mail.try_send("", message)) }
}
