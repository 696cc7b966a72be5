// How managers reach guests by mail: adding one from a booking, and reminding one to answer.
//
// Checking the mail settings needs a port, which a transaction can't use. So each mutation returns
// `After`, and its change's `save` is the transaction.
import calls
import time
import server/backend { After, Staff, Tx }
import server/members { Member }
import server/password_reset
import ../share/lodge_time { lodge_date }
import ./access
import ./account { UserName }
import ./account_mail
import ./agents
import ./plans
import ./reminder_mail
import ./roles { Role }
import ./state { database, State, Trip }

// Adds a trip for this address, and an account if it has none, and asks for their expectations.
// `seller_id` is an agent's, or `direct_id`, or none if that isn't known.
export mutation add_guest(
  _: Staff,
  name: UserName,
  email: Text,
  arrives_on: time.Date,
  seller_id: Text? = none,
) -> After<NewGuest, ()> {
  account_mail.check_can_send()
  After(NewGuest { name, email, arrives_on, seller_id })
}

data NewGuest { name: UserName, email: Text, arrives_on: time.Date, seller_id: Text? }

NewGuest is backend.Change {
  fn save(self, manager: Staff, edit db: State, edit tx: Tx) {
    today = lodge_date(tx.now)
    plans.check_arrival_date(@arrives_on, today)
    seller = @seller_id.map(chosen => agents.chosen_seller(db, manager, chosen))
    id = tx.new_id()
    guest_id = if tx.members.by_name(@email) is some(member) {
      check_can_add_trip(db, member)
      write_to(manager, edit tx, member, id)
      copy member.id
    } else {
      invited = password_reset.invite(edit tx, @email, members.as_staff(manager), database)
      db.names.put(invited.id, @name)
      copy invited.id
    }

    db.trips.insert(id, Trip { guest_id, arrives_on: @arrives_on, seller, mailed_on: today })
  }
}

fn check_can_add_trip(db: State, member: Member) {
  if member.role >= Role.manager.rank() {
    fail calls.invalid("That's a manager's address. Managers don't rate the lodge.", field: "email")
  }

  if db.upcoming_trip_of(member.id) is not none {
    fail calls.invalid("That guest already has a trip coming up.", field: "email")
  }
}

export mutation remind(_: Staff, id: Text) -> After<Reminder, ()> {
  account_mail.check_can_send()
  After(Reminder { trip_id: id })
}

data Reminder { trip_id: Text }

Reminder is backend.Change {
  fn save(self, manager: Staff, edit db: State, edit tx: Tx) {
    (trip, today) = (access.any_trip(db, manager, @trip_id), lodge_date(tx.now))
    if not db.awaits_answers(@trip_id) { fail calls.invalid("That guest has already answered.") }
    if trip.mailed_on == today {
      fail calls.invalid("That guest has already been emailed today.")
    }

    member = tx.members.get(trip.guest_id) else panic("a trip's guest has an account")
    write_to(manager, edit tx, member, @trip_id)
    db.trips.put(@trip_id, Trip { ..trip, mailed_on: today })
  }
}

// Someone who has no password yet gets a new invitation, since their last may have expired.
fn write_to(manager: Staff, edit tx: Tx, member: Member, trip_id: Str) {
  if member.disabled { fail calls.invalid("That guest's account is disabled.") }
  if member.invited {
    _ = password_reset.invite(edit tx, member.name, members.as_staff(manager), database)
  } else {
    reminder_mail.queue(edit tx, trip_id)
  }
}
