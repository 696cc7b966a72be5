// What the server saves, and the rules that it follows. Rows are held in memory, and each change is
// synced to a log on disk before the reply is sent.
import time
import unicode
import server/members
import server/private_rows { Private }
import server/saved_state
import server/store
import ../share/answers { Answers }
import ../share/sellers { AgentName, Seller }
import ../share/stages { Stage }
import ./roles { Role }

// A form shows the message that follows each `where`.
pub type UserName = Text
  where not it.is_blank() and it.char_count() <= 100, "Enter a name of up to 100 characters."

// An agent is never removed, since old trips name them. Guests can only choose one who's offered.
pub data Agent { name: AgentName, is_offered: Bool = true }

pub data AgentIndexes { name: store.Index<Text> }

pub AgentIndexes is store.Indexes<Text, Agent> {
  fn add_keys(edit self, _id: Text, agent: Agent) { @name.add_unique(unicode.name_key(agent.name)) }
}

// `arrives_on` is a plan until the guest arrives. `seller` is none until they've said who it was.
pub data Trip {
  guest_id: Text,
  arrives_on: time.Date,
  seller: Seller? = none,
  stage: Stage = :upcoming,
  mailed_on: time.Date? = none,  // when the guest was last asked to answer, at this stage
}

pub data TripIndexes {
  guest: store.Index<Text>,
  stage: store.Index<Text>,
  upcoming_guest: store.Index<Text>,
  unlisted_name: store.Index<Text>,
}

pub TripIndexes is store.Indexes<Text, Trip> {
  fn add_keys(edit self, _id: Text, trip: Trip) {
    @guest.add(trip.guest_id)
    @stage.add(trip.stage.name)
    if trip.stage is :upcoming { @upcoming_guest.add_unique(trip.guest_id) }
    if trip.seller is some(:unlisted(name)) { @unlisted_name.add(unicode.name_key(name)) }
  }
}

// One filled-in form, from before a trip or after it.
pub data Survey { answers: Answers, sent_at: Moment }

pub type State {
  pub names: store.Table<Text, UserName> = store.Table(),  // by user id
  pub agents: store.Table<Text, Agent, store.InMemory, AgentIndexes> = store.Table(),
  pub trips: store.Table<Text, Trip, store.InMemory, TripIndexes> = store.Table(),

  // These two are by trip id. Only access.stet can look inside their rows.
  pub expectations: store.Table<Text, Private<Survey>> = store.Table(),
  pub reviews: store.Table<Text, Private<Survey>> = store.Table(),
}

pub State is store.Tables

pub const database = saved_state.Database<State>.new()

// Users sign in with an email address that they've shown is theirs. Their session is in a cookie.
pub const store_options: saved_state.Options = saved_state.Options {
  members: members.Options {
    token_transport: :cookie,
    names: :confirmed_emails,
    // So that an admin who leaves can be removed by another. Any admin can then demote or disable
    // the rest.
    top_role: Role.admin.rank(),
  },
}

pub State is saved_state.Stored {
  keeps_members = true
  keeps_jobs = true
  staff_role = Role.manager.rank()  // The lowest rank for an export that takes `Staff`.

  // This runs after every change, whichever mutation, job or sign-up made it. If a rule is broken,
  // nothing is saved. Each `proved require` says that no change in this program breaks its rule.
  fn rules(before: State, after: State, edit tx: saved_state.Tx) {
    State { names, agents, trips, expectations, reviews } = after
    is_manager = tx.role >= Role.manager.rank()

    only_own_name = names.all_changes(before.names, (member_id, _, _) => member_id == tx.user_id)
    tx.guard_rule("only a manager can set someone else's name", only_own_name or is_manager)

    kept_agents = tx.keeps_rule(
      "only a manager changes the agents, and none is removed",
      agents.all_changes(before.agents, (_, _, agent) => is_manager and agent is not none),
    )
    proved require kept_agents

    only_own_trips = trips.all_changes(before.trips, (_, old_trip, new_trip) => {
      match (old_trip?.guest_id, new_trip?.guest_id) {
        (some(was), some(now)) => was == now and (is_manager or now == tx.user_id)
        (some(guest_id), none) | (none, some(guest_id)) => is_manager or guest_id == tx.user_id
        (none, none) => true
      }
    })

    kept_own_trips =
      tx.keeps_rule("a trip stays its guest's, and no other guest changes it", only_own_trips)
    proved require kept_own_trips

    stages_in_order = trips.all_changes(before.trips, (id, old_trip, new_trip) => {
      match (old_trip?.stage, new_trip?.stage) {
        (none, some(:upcoming)) | (some(:upcoming), none) => true
        (some(:upcoming), some(:arrived)) => is_manager
        (some(:arrived), some(:reviewed)) => reviews.has(id)
        (old_stage, new_stage) => old_stage == new_stage
      }
    })

    kept_stages = tx.keeps_rule(
      "only a manager marks an arrival, and only a review follows it",
      stages_in_order,
    )
    proved require kept_stages

    trips_settled = trips.all_changes(before.trips, (_, old_trip, new_trip) => {
      was = old_trip else return true
      now = new_trip else return was.stage is :upcoming
      is_matched = is_manager and was.seller is some(:unlisted(_)) and now.seller is some(:agent(_))
      keeps_seller = now.seller == was.seller or is_matched
      now.stage is :upcoming
        or (keeps_seller and (was.stage is :upcoming or now.arrives_on == was.arrives_on))
    })

    kept_settled =
      tx.keeps_rule("after arrival, a trip keeps its agent and its date", trips_settled)
    proved require kept_settled

    expectations_locked = expectations.all_changes(before.expectations, (id, _, _) => {
      not before.has_arrived(id) and not after.has_arrived(id)
    })

    kept_locked = tx.keeps_rule("after arrival, expectations never change", expectations_locked)
    proved require kept_locked

    own_expectations = expectations.all_changes(before.expectations, (id, _, answers) => {
      if answers is none { not trips.has(id) } else { after.is_guest_of(id, tx.user_id) }
    })

    kept_own_expectations = tx.keeps_rule(
      "only its guest writes a trip's expectations, and they only go with the trip",
      own_expectations,
    )
    proved require kept_own_expectations

    reviewed_once = reviews.all_changes(before.reviews, (id, old_review, _) => {
      old_review is none
        and after.is_guest_of(id, tx.user_id)
        and before.trips.get(id)?.stage == :arrived
        and trips.get(id)?.stage == :reviewed
    })

    kept_reviews =
      tx.keeps_rule("only its guest reviews a trip, after arrival and for good", reviewed_once)
    proved require kept_reviews
  }
}

fn State.has_arrived(self, trip_id: Str) -> Bool {
  @trips.get(trip_id) is some(trip) and trip.stage is not :upcoming
}

fn State.is_guest_of(self, trip_id: Str, user_id: Str) -> Bool {
  @trips.get(trip_id) is some(trip) and trip.guest_id == user_id
}

// Returns that trip's id. A guest has at most one.
pub fn State.upcoming_trip_of(self, guest_id: Str) -> Text? {
  @trips.find(it => it.upcoming_guest, guest_id)?.0
}

// Whether the guest has yet to give the answers that their trip's stage asks for.
pub fn State.awaits_answers(self, trip_id: Str) -> Bool {
  match @trips.get(trip_id)?.stage {
    some(:upcoming) => not @expectations.has(trip_id)
    some(:arrived) => true
    else => false
  }
}

pub fn State.remove_trip(edit self, id: Str) {
  @trips.remove(id)
  @expectations.remove(id)
}
