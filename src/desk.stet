// The front desk, where managers see who's coming, mark who has arrived and say who sold a trip.
import calls { Seen }
import fields
import text_search
import time
import extra/data_table { Query, ServerPage }
import extra/text_order
import server/backend { Now, Staff, Tx, User }
import ../share/answers { Comparison }
import ../share/lodge_time { lodge_date }
import ../share/sellers { Seller }
import ../share/stages { Stage }
import ./access
import ./account
import ./agents
import ./state { database, State, Trip }

// A trip as a manager saw it when they chose to mark or remove it.
pub data Booking { key id: Text, name: Text, arrives_on: time.Date, has_expectations: Bool }

pub data DeskRow {
  booking: Booking,
  stage: Stage,
  email: Text,
  seller: Seller?,
  sold_by: Text,
  may_change_seller: Bool,
  mailed_on: time.Date?,
}

pub DeskRow is fields.Fields

pub data Register { stage: Stage, page: ServerPage<DeskRow>, today: time.Date }

pub data Counts { upcoming: Int, arrived: Int, reviewed: Int }

export query counts(manager: Staff, db: State) -> Counts {
  Counts {
    upcoming: access.count_at(db, manager, :upcoming),
    arrived: access.count_at(db, manager, :arrived),
    reviewed: access.count_at(db, manager, :reviewed),
  }
}

export query list(manager: Staff, now: Now, stage: Stage, query: Query) -> Register {
  db = database.state()
  var rows = access.trips_at(db, manager, stage).map(((id, trip)) => desk_row(db, id, trip))
  words = query.search_words()
  rows.retain(row => words.all(word => {
    text_search.contains("{row.booking.name} {row.email} {row.sold_by}", word)
  }))

  sort(edit rows, query.order(stage.usual_order()))
  Register { stage, page: query.page_of(rows), today: lodge_date(now) }
}

// One trip, whichever list it's on by now.
export query find_row(manager: Staff, id: Text) -> DeskRow {
  db = database.state()
  desk_row(db, id, access.any_trip(db, manager, id))
}

fn desk_row(db: State, id: Str, trip: Trip) -> DeskRow {
  DeskRow {
    booking: booking(db, id, trip),
    stage: trip.stage,
    email: database.members().get(trip.guest_id)?.name else "",
    seller: trip.seller,
    sold_by: agents.sold_by(db, trip),
    may_change_seller: trip.stage is :upcoming or agents.seller_of(db, trip) is some(:unlisted(_)),
    mailed_on: trip.mailed_on,
  }
}

fn sort(edit rows: List<DeskRow>, order: data_table.Sort) {
  match order.field {
    "name" => text_order.sort_by(edit rows, row => row.booking.name)
    "sold_by" => text_order.sort_by(edit rows, row => row.sold_by)
    else => rows.sort_by(row => row.booking.arrives_on)
  }

  if order.is_descending { rows.reverse() }
}

pub data Review { name: Text, arrives_on: time.Date, sold_by: Text, comparison: Comparison }

export query review(manager: Staff, db: State, id: Text) -> Review {
  claim if manager.role >= 1 {
    succeeds == (db.trips.row(id)?.stage == :reviewed and db.reviews.has(id))
  }

  claim if succeeds { access.is_saved_pair(db, id, result.comparison) }

  trip = access.any_trip(db, manager, id)
  comparison = access.comparison(db, User.of_staff(manager), id)
    else fail calls.not_found("That trip hasn't been reviewed yet.")

  name = account.name_of(db, trip.guest_id)
  Review { name, arrives_on: trip.arrives_on, sold_by: agents.sold_by(db, trip), comparison }
}

// This locks and seals the guest's expectations. Today becomes the trip's date.
export mutation mark_arrived(manager: Staff, edit db: State, edit tx: Tx, seen: Seen<Booking>) {
  // With no `mailed_on`, a reminder that's still waiting is dropped.
  claim if succeeds {
    db.trips.row(seen.value.id) is some(saved)
      and saved.stage is :arrived
      and saved.mailed_on is none
  }

  trip = upcoming_as_seen(db, manager, seen)
  arrived = Trip { ..trip, stage: :arrived, arrives_on: lodge_date(tx.now), mailed_on: none }
  db.trips.put(seen.value.id, arrived)
}

// For a guest who isn't coming after all.
export mutation remove(manager: Staff, edit db: State, seen: Seen<Booking>) {
  _ = upcoming_as_seen(db, manager, seen)
  db.remove_trip(seen.value.id)
}

fn upcoming_as_seen(db: State, manager: Staff, seen: Seen<Booking>) -> Trip {
  trip = access.any_trip(db, manager, seen.value.id)
  current = booking(db, seen.value.id, trip)
  if trip.stage is not :upcoming {
    fail calls.invalid("{current.name} has already been marked as arrived.")
  }

  seen.check_unchanged(current)
  trip
}

// A trip's seller, as a manager saw it when they began to choose another.
pub data Sale { key id: Text, seller: Seller? }

// `seller_id` is an agent's, or `direct_id`.
export mutation change_seller(manager: Staff, edit db: State, seen: Seen<Sale>, seller_id: Text) {
  spec trip_id = seen.value.id
  spec chosen = if seller_id == "direct" { Seller.direct } else { Seller.agent(seller_id) }
  spec was = (old db).trips.row(trip_id)

  // That trip gets that seller, and nothing else changes.
  claim if succeeds {
    was is some(earlier) and db.trips.row(trip_id) == some(Trip { ..earlier, seller: chosen })
  }

  claim db.trips.differs_only_at((old db).trips, trip_id)
  claim identical(db.names, (old db).names) and identical(db.agents, (old db).agents)
  claim identical(db.expectations, (old db).expectations)
    and identical(db.reviews, (old db).reviews)

  // Nobody's choice is replaced by a manager who hasn't seen it.
  claim if succeeds { was?.seller == seen.value.seller }

  // Before arrival, any listed seller is accepted, even one who's no longer offered.
  claim if was?.stage == :upcoming and was?.seller == seen.value.seller {
    succeeds == (seller_id == "direct" or db.agents.has(seller_id))
  }

  // After it, no seller is rid of a trip that counted for them.
  claim if succeeds and was is some(earlier) and earlier.stage is not :upcoming {
    counted_for = agents.seller_of(old db, earlier)
    counted_for is some(:unlisted(_)) or counted_for == some(chosen)
  }

  id = seen.value.id
  trip = access.any_trip(db, manager, id)
  seen.check_unchanged(
    Sale { id, seller: trip.seller },
    message: "Someone else has changed who sold this trip, so your choice wasn't saved.",
  )

  seller = agents.chosen_seller(db, manager, seller_id)
  if not may_give_to(db, trip, seller) {
    fail calls.invalid("That guest has arrived, so their trip can't be moved to another seller.")
  }

  db.trips.put(id, Trip { ..trip, seller })
}

// After arrival, a manager may only say which agent was meant by a name that isn't on the list.
fn may_give_to(db: State, trip: Trip, seller: Seller) -> Bool {
  current = agents.seller_of(db, trip)
  trip.stage is :upcoming
    or current == seller
    or (current is some(:unlisted(_)) and seller is :agent(_))
}

fn booking(db: State, id: Str, trip: Trip) -> Booking {
  Booking {
    id,
    name: account.name_of(db, trip.guest_id),
    arrives_on: trip.arrives_on,
    has_expectations: db.expectations.has(id),
  }
}
