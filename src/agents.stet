// The managers' list of the agents who sell trips to the lodge.
import calls { Edit }
import unicode
import server/backend { Staff, Tx }
import ../share/sellers { AgentName, Seller, direct_id }
import ./access
import ./state { Agent, State, Trip }

pub data ListedAgent { key id: Text, name: AgentName, is_offered: Bool }

export query list(_: Staff, db: State) -> List<ListedAgent> {
  db.agents.all_by(it => it.name).map(row => {
    agent = row.value()
    ListedAgent { id: row.key(), name: agent.name, is_offered: agent.is_offered }
  })
}

export mutation add(_: Staff, edit db: State, edit tx: Tx, name: AgentName) -> Text {
  id = tx.new_id()
  db.agents.insert(id, Agent { name: free_name(db, id, name) })
  id
}

export mutation rename(
  manager: Staff,
  edit db: State,
  id: Text,
  name: Edit<AgentName>,
) -> AgentName {
  var agent = access.agent(db, manager, id)
  new_name = free_name(db, id, name.over(agent.name))
  keep_arrived_trips(edit db, id, agent.name)
  agent.name = new_name
  db.agents.put(id, agent)
  agent.name
}

// A trip with a typed name only counts for an agent while they have that name. This gives them the
// ones that have arrived for good.
fn keep_arrived_trips(edit db: State, id: Str, name: Str) {
  claim every trip_id: Text {
    db.trips.row(trip_id) == kept_for((old db).trips.row(trip_id), id, name)
  }

  claim identical(db.names, (old db).names) and identical(db.agents, (old db).agents)
  claim identical(db.expectations, (old db).expectations)
    and identical(db.reviews, (old db).reviews)

  trip_ids = db.trips.all_with_key(it => it.unlisted_name, unicode.name_key(name)).keys()
  for done, trip_id in trip_ids {
    invariant every key: Text {
      was = (old db).trips.row(key)
      db.trips.row(key) == if trip_ids[..done].has(key) { kept_for(was, id, name) } else { was }
    }

    if db.trips.get(trip_id) is some(trip) and trip.stage is not :upcoming {
      db.trips.put(trip_id, Trip { ..trip, seller: :agent(id) })
    }
  }
}

spec fn kept_for(row: Trip?, id: Str, name: Str) -> Trip? {
  trip = try row
  is_theirs =
    trip.seller is some(:unlisted(typed)) and unicode.name_key(typed) == unicode.name_key(name)
  if is_theirs and trip.stage is not :upcoming { Trip { ..trip, seller: :agent(id) } } else { trip }
}

export mutation set_offered(manager: Staff, edit db: State, id: Text, is_offered: Bool) {
  db.agents.put(id, Agent { ..access.agent(db, manager, id), is_offered })
}

// The seller that a manager chose, who needn't still be offered. `id` is an agent's, or
// `direct_id`.
pub fn chosen_seller(db: State, manager: Staff, id: Str) -> Seller {
  if id == direct_id { return :direct }
  _ = access.agent(db, manager, id)
  :agent(id)
}

// A guest has to type the name of an agent who's no longer offered, or who was only listed later.
// That's still the agent on the list.
pub fn seller_of(db: State, trip: Trip) -> Seller? {
  claim if trip.seller is some(:unlisted(name)) {
    every id, agent in db.agents.contents() {
      if unicode.name_key(agent.name) == unicode.name_key(name) { result == some(:agent(id)) }
    }
  }

  claim result == trip.seller
    or (trip.seller is some(:unlisted(name))
      and result is some(:agent(id))
      and db.agents.row(id) is some(agent)
      and unicode.name_key(agent.name) == unicode.name_key(name))

  if trip.seller is some(:unlisted(name))
      and db.agents.find(it => it.name, unicode.name_key(name)) is some((id, _)) {
    return :agent(id)
  }

  trip.seller
}

// It's empty if the guest hasn't said.
pub fn sold_by(db: State, trip: Trip) -> Text {
  seller = seller_of(db, trip) else return ""
  match seller {
    :agent(id) => db.agents.get(id)?.name else panic("an agent is never removed")
    :unlisted(name) => "{name} (not listed)"
    :direct => "Direct bookings"
  }
}

// Two agents with one name would split that agent's guests, and could hide a pattern.
fn free_name(db: State, id: Str, typed: AgentName) -> AgentName {
  if db.agents.find(it => it.name, unicode.name_key(typed)) is some((other_id, other))
      and other_id != id {
    fail calls.invalid("{other.name} is already on the list.", field: "name")
  }

  AgentName.of(unicode.trim(typed)) else typed
}
