// Proves that no reply, count or refusal depends on answers that its caller may not see. Each
// function asks, replaces one trip's answers, and asks again. Nothing calls them.
import calls { Edit }
import server/backend { Now, Staff, Tx, User }
import ../share/answers { Subject }
import ../share/periods { Period }
import ./desk
import ./plans { Plan }
import ./report
import ./seller_report
import ./spreadsheet
import ./state { State, Survey }
import ./subject_report
import ./trips

// Other answers for one trip.
pub data Secret { trip_id: Text, owner: Text, expected: Survey, found: Survey }

// The desk does say whether a guest has answered, so this only replaces what they said.
fn Secret.put_in(self, edit db: State) {
  if db.expectations.has(@trip_id) { db.save_expectations(@trip_id, @owner, @expected) }
  if db.reviews.has(@trip_id) { db.save_review(@trip_id, @owner, @found) }
}

// These two don't call access.stet, or a mistake there would change the rule along with the code.
fn Secret.is_kept_from(self, db: State, user: User) -> Bool {
  trip = db.trips.get(@trip_id) else return true
  match trip.stage {
    :upcoming => trip.guest_id != user.id
    :arrived => true
    :reviewed => trip.guest_id != user.id and user.role < 1
  }
}

fn Secret.is_kept_from_managers(self, db: State) -> Bool {
  db.trips.get(@trip_id)?.stage != :reviewed
}

type Outcome<T, E> = replied(T) | refused(E)

fn outcome<T, E>(ask: fn() -> T fails E) -> Outcome<T, E> {
  :replied(ask() catch refusal { return :refused(refusal) })
}

pub fn own_trips_keep(edit db: State, secret: Secret, user: User) -> ProofOnly<Bool> fails nothing {
  claim result

  if not secret.is_kept_from(db, user) { return proof_only(true) }
  before = outcome(() => trips.mine(user, db))
  secret.put_in(edit db)
  after = outcome(() => trips.mine(user, db))
  proof_only(identical(before, after))
}

// An Edit has a guess at what's saved, so even a refusal could give that away.
pub fn revising_keeps(
  edit db: State,
  secret: Secret,
  user: User,
  tx: Tx,
  id: Text,
  change: Edit<Plan>,
) -> ProofOnly<Bool> fails nothing {
  claim result

  if not secret.is_kept_from(db, user) { return proof_only(true) }
  before = outcome(() => try_revising(copy db, copy tx, user, id, change))
  secret.put_in(edit db)
  after = outcome(() => try_revising(copy db, copy tx, user, id, change))
  proof_only(identical(before, after))
}

fn try_revising(take db: State, take tx: Tx, user: User, id: Text, change: Edit<Plan>) -> Plan {
  // allow(lost-edit): only the reply is wanted
  plans.revise(user, edit db, edit tx, id, change)
}

pub fn desk_keeps(edit db: State, secret: Secret, manager: Staff, id: Text) -> ProofOnly<Bool>
    fails nothing {
  claim result

  if not secret.is_kept_from_managers(db) { return proof_only(true) }
  before = outcome(() => desk.review(manager, db, id))
  secret.put_in(edit db)
  after = outcome(() => desk.review(manager, db, id))
  proof_only(identical(before, after))
}

pub fn overview_keeps(
  edit db: State,
  secret: Secret,
  manager: Staff,
  now: Now,
  period: Period,
) -> ProofOnly<Bool> fails nothing {
  claim result

  if not secret.is_kept_from_managers(db) { return proof_only(true) }
  responses = report.responses_in(db, manager, period, now)
  before = outcome(() => report.overview(manager, db, now, period))
  secret.put_in(edit db)

  // The report is made from these alone.
  responses_after = report.responses_in(db, manager, period, now)
  prove identical(responses, responses_after)
  after = outcome(() => report.overview(manager, db, now, period))
  proof_only(identical(before, after))
}

pub fn subject_report_keeps(
  edit db: State,
  secret: Secret,
  manager: Staff,
  now: Now,
  subject: Subject,
  period: Period,
  seller: Text?,
  page: u16,
) -> ProofOnly<Bool> fails nothing {
  claim result

  if not secret.is_kept_from_managers(db) { return proof_only(true) }
  responses = report.responses_in(db, manager, period, now)
  before = outcome(() => subject_report.read(manager, db, now, subject, period, seller, page))
  secret.put_in(edit db)

  // The report is made from these alone.
  responses_after = report.responses_in(db, manager, period, now)
  prove identical(responses, responses_after)
  after = outcome(() => subject_report.read(manager, db, now, subject, period, seller, page))
  proof_only(identical(before, after))
}

pub fn seller_page_keeps(
  edit db: State,
  secret: Secret,
  manager: Staff,
  now: Now,
  id: Text,
  period: Period,
  page: u16,
) -> ProofOnly<Bool> fails nothing {
  claim result

  if not secret.is_kept_from_managers(db) { return proof_only(true) }
  responses = report.responses_in(db, manager, period, now)
  before = outcome(() => seller_report.read(manager, db, now, id, period, page))
  secret.put_in(edit db)

  // The report is made from these alone.
  responses_after = report.responses_in(db, manager, period, now)
  prove identical(responses, responses_after)
  after = outcome(() => seller_report.read(manager, db, now, id, period, page))
  proof_only(identical(before, after))
}

pub fn seller_sheet_keeps(
  edit db: State,
  secret: Secret,
  manager: Staff,
  now: Now,
  id: Text,
  period: Period,
) -> ProofOnly<Bool> fails nothing {
  claim result

  if not secret.is_kept_from_managers(db) { return proof_only(true) }
  responses = report.responses_in(db, manager, period, now)
  before = outcome(() => seller_report.sheet(manager, db, now, id, period))
  secret.put_in(edit db)

  // The report is made from these alone.
  responses_after = report.responses_in(db, manager, period, now)
  prove identical(responses, responses_after)
  after = outcome(() => seller_report.sheet(manager, db, now, id, period))
  proof_only(identical(before, after))
}

pub fn spreadsheet_keeps(
  edit db: State,
  secret: Secret,
  manager: Staff,
  now: Moment,
) -> ProofOnly<Bool> fails nothing {
  claim result

  if not secret.is_kept_from_managers(db) { return proof_only(true) }
  responses = report.responses_in(db, manager, :ever, now)
  before = spreadsheet.all_reviews(db, manager, now)
  secret.put_in(edit db)

  // The file is made from these alone.
  responses_after = report.responses_in(db, manager, :ever, now)
  prove identical(responses, responses_after)
  after = spreadsheet.all_reviews(db, manager, now)
  proof_only(identical(before, after))
}
