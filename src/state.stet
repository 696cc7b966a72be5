// What the server saves, and the rules that it follows. Rows are held in memory, and each change is
// synced to a log on disk before the reply is sent.
import time
import unicode
import server/members
import server/private_rows { Private }
import server/saved_state
import server/store
import ../share/answers { Answers }
import ../share/sellers { AgentName, Seller }
import ../share/stages { Stage }
import ./roles { Role }
import ./trip_rules {
  becomes_reviewed, has_arrived, is_by_guest, is_by_manager, is_in_order, keeps_counting,
  keeps_guest, keeps_typed_trips, stays_settled,
}

// A form shows the message that follows each `where`.
pub type UserName = Text
  where not it.is_blank() and it.char_count() <= 100, "Enter a name of up to 100 characters."

// An agent is never removed, since old trips name them. Guests can only choose one who's offered.
pub data Agent { name: AgentName, is_offered: Bool = true }

pub data AgentIndexes { name: store.Index<Text> }

pub AgentIndexes is store.Indexes<Text, Agent> {
  fn add_keys(edit self, _id: Text, agent: Agent) { @name.add_unique(unicode.name_key(agent.name)) }
}

// `arrives_on` is a plan until the guest arrives. `seller` is none until they've said who it was.
pub data Trip {
  guest_id: Text,
  arrives_on: time.Date,
  seller: Seller? = none,
  stage: Stage = :upcoming,
  mailed_on: time.Date? = none,  // when the guest was last asked to answer, at this stage
}

pub data TripIndexes {
  guest: store.Index<Text>,
  stage: store.Index<Text>,
  upcoming_guest: store.Index<Text>,
  unlisted_name: store.Index<Text>,
}

pub TripIndexes is store.Indexes<Text, Trip> {
  fn add_keys(edit self, _id: Text, trip: Trip) {
    @guest.add(trip.guest_id)
    @stage.add(trip.stage.name)
    if trip.stage is :upcoming { @upcoming_guest.add_unique(trip.guest_id) }
    if trip.seller is some(:unlisted(name)) { @unlisted_name.add(unicode.name_key(name)) }
  }
}

// One filled-in form, from before a trip or after it.
pub data Survey { answers: Answers, sent_at: Moment }

pub type State {
  pub names: store.Table<Text, UserName> = store.Table(),  // by user id
  pub agents: store.Table<Text, Agent, store.InMemory, AgentIndexes> = store.Table(),
  pub trips: store.Table<Text, Trip, store.InMemory, TripIndexes> = store.Table(),

  // These two are by trip id. Only access.stet can look inside their rows. Other files can only
  // save a Survey, and not a row, or they could unseal one by copying it to another trip.
  pub readonly expectations: store.Table<Text, Private<Survey>> = store.Table(),
  pub readonly reviews: store.Table<Text, Private<Survey>> = store.Table(),
}

pub State is store.Tables

pub const database = saved_state.Database<State>.new()

// Users sign in with an email address that they've shown is theirs. Their session is in a cookie.
pub const store_options: saved_state.Options = saved_state.Options {
  members: members.Options {
    token_transport: :cookie,
    names: :confirmed_emails,
    // So that an admin who leaves can be removed by another. Any admin can then demote or disable
    // the rest.
    top_role: Role.admin.rank(),
  },
}

pub State is saved_state.Stored {
  keeps_members = true
  keeps_jobs = true
  staff_role = Role.manager.rank()  // The lowest rank for an export that takes `Staff`.

  // This runs after every change, whichever mutation, job or sign-up made it. If a rule is broken,
  // nothing is saved. Each `proved require` says that no change in this program breaks its rule.
  fn rules(before: State, after: State, edit tx: saved_state.Tx) {
    State { names, agents, trips, expectations, reviews } = after
    is_manager = is_by_manager(tx)

    only_own_name = names.all_changes(before.names, (member_id, _, _) => member_id == tx.user_id)
    kept_names =
      tx.keeps_rule("only a manager can set someone else's name", only_own_name or is_manager)
    proved require kept_names

    kept_agents = tx.keeps_rule(
      "only a manager changes the agents, and none is removed",
      agents.all_changes(before.agents, (_, _, agent) => is_manager and agent is not none),
    )
    proved require kept_agents

    kept_sellers = tx.keeps_rule(
      "a trip only names an agent who's on the list",
      trips.all_new_values(
        before.trips,
        trip => trip.seller,
        seller => seller is not some(:agent(id)) or agents.has(id),
      ),
    )
    proved require kept_sellers

    kept_guests = tx.keeps_rule(
      "a trip stays its guest's, and no other guest changes it",
      trips.all_changes(before.trips, (_, was, now) => keeps_guest(was, now, tx)),
    )
    proved require kept_guests

    kept_stages = tx.keeps_rule(
      "only a manager marks an arrival, and only a review follows it",
      trips.all_changes(before.trips, (id, was, now) => is_in_order(was, now, reviews.has(id), tx)),
    )
    proved require kept_stages

    kept_settled = tx.keeps_rule(
      "after arrival, a trip keeps its agent and its date",
      trips.all_changes(before.trips, (_, was, now) => stays_settled(was, now, tx)),
    )
    proved require kept_settled

    kept_counting = tx.keeps_rule(
      "once an arrived trip counts for a seller, it does so for good",
      trips.all_changes(before.trips, (id, _, _) => keeps_counting(before, after, id))
        and agents.all_changes(before.agents, (_, was, _) => keeps_typed_trips(before, after, was)),
    )
    proved require kept_counting

    kept_locked = tx.keeps_rule(
      "after arrival, expectations never change",
      expectations.all_changes(before.expectations, (id, _, _) => {
        not has_arrived(before, id) and not has_arrived(after, id)
      }),
    )
    proved require kept_locked

    kept_own = tx.keeps_rule(
      "only its guest writes a trip's expectations, and they only go with the trip",
      expectations.all_changes(before.expectations, (id, _, now) => {
        if now is none { not trips.has(id) } else { is_by_guest(after, id, tx) }
      }),
    )
    proved require kept_own

    kept_deleted = tx.keeps_rule(
      "a trip that's removed takes its expectations with it",
      trips.all_changes(before.trips, (id, _, now) => now is not none or not expectations.has(id)),
    )
    proved require kept_deleted

    kept_reviews = tx.keeps_rule(
      "only its guest reviews a trip, after arrival and for good",
      reviews.all_changes(before.reviews, (id, was, _) => {
        was is none and is_by_guest(after, id, tx) and becomes_reviewed(before, after, id)
      }),
    )
    proved require kept_reviews
  }
}

// Returns that trip's id. A guest has at most one.
pub fn State.upcoming_trip_of(self, guest_id: Str) -> Text? {
  @trips.find(it => it.upcoming_guest, guest_id)?.0
}

// Whether the guest has yet to give the answers that their trip's stage asks for.
pub fn State.awaits_answers(self, trip_id: Str) -> Bool {
  match @trips.get(trip_id)?.stage {
    some(:upcoming) => not @expectations.has(trip_id)
    some(:arrived) => true
    else => false
  }
}

pub fn State.save_expectations(edit self, trip_id: Str, guest_id: Str, survey: Survey) {
  @expectations.put(trip_id, Private(guest_id, survey))
}

pub fn State.save_review(edit self, trip_id: Str, guest_id: Str, survey: Survey) {
  @reviews.put(trip_id, Private(guest_id, survey))
}

pub fn State.remove_trip(edit self, id: Str) {
  @trips.remove(id)
  @expectations.remove(id)
}
