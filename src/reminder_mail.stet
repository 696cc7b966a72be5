// The mail that asks a guest for their expectations or their review. It never quotes an answer.
import error
import smtp
import server/backend { Tx }
import server/jobs
import server/mail
import server/members
import ../share/stages { Stage }
import ./mail_settings { Mailer }
import ./state { database, State, Trip }

// Each job holds a trip's id.
data Reminders {}

Reminders is jobs.Queue { name = "reminders" }

// This replaces any that's still waiting for the trip, so that an outage doesn't end in a pile of
// them.
pub fn queue(edit tx: Tx, trip_id: Str) {
  Reminders {}.remove_for(edit tx, trip_id)
  Reminders {}.add(edit tx, trip_id, trip_id)
}

// Sends them until the server stops. `account_mail.send_links` logs what's wrong with the settings.
pub fn send_queued() {
  (mailer, site_url) = (mail_settings.mailer(), mail_settings.site_url()) catch _ { return }
  Reminders {}.run_calls(database, :one_peer, job => send(mailer, site_url, job.value))
}

// Each stage's subject and text.
table wording(stage: Stage) -> (Str, Str) {
  :upcoming => ("What do you expect of the lodge?", "Before the boat leaves, tell us what you expect.")
  else      => ("What did you find at the lodge?", "Now that you've stayed, tell us what you found.")
}

// The guest may have answered, canceled or arrived since their reminder was queued. An arrival
// clears `mailed_on`, so a reminder from before it isn't taken for one about the review.
fn trip_to_remind(db: State, trip_id: Str) -> Trip? {
  spec saved = db.trips.row(trip_id)
  spec has_answered =
    saved?.stage == :reviewed or (saved?.stage == :upcoming and db.expectations.has(trip_id))
  claim result == if has_answered or saved?.mailed_on is none { none } else { saved }

  trip = try db.trips.get(trip_id)
  if db.awaits_answers(trip_id) and trip.mailed_on is not none { trip } else { none }
}

fn send(mailer: Mailer, site_url: Href, trip_id: Str) {
  // Each try looks again, and asks for what that trip's stage needs.
  claim before mail.try_send(_, sent) {
    any trip_to_remind(_, id) returned found {
      id == trip_id and found is some(due) and sent.subject == wording(due.stage).0
    }
  }

  // It also looks at that guest's account, since they have to be able to sign in.
  claim before mail.try_send(_, _) {
    any trip_to_remind(_, _) returned found {
      any members.Members.get(_, id) returned account {
        found?.guest_id == id and account is some(member) and not member.disabled
      }
    }
  }

  trip = trip_to_remind(database.state(), trip_id) else return
  member = database.members().get(trip.guest_id) else return
  if member.disabled { return }
  address = smtp.Address.parse_international(member.name)
    else fail jobs.give_up(error.other("a guest's address can't be read"))

  (subject, text) = wording(trip.stage)
  link: Href = "{site_url}/?trip={trip_id}"
  message = smtp.Mail {
    sender: smtp.Mailbox { name: "", address: mailer.sender },
    to: [smtp.Mailbox { name: "", address }],
    subject,
    text: "{text} There are four questions, and it takes two minutes.\n\n{link}\n",
  }

  with mail.Transport = mailer.relay { jobs.require_sent(mail.try_send("", message)) }
}
