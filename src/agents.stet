// The managers' list of the agents who sell trips to the lodge.
import calls { Edit }
import unicode
import server/backend { Staff, Tx }
import ../share/sellers { AgentName, Seller, direct_id }
import ./access
import ./state { Agent, State, Trip }

pub data ListedAgent { key id: Text, name: AgentName, is_offered: Bool }

export query list(_: Staff, db: State) -> List<ListedAgent> {
  db.agents.all_by(it => it.name).map(row => {
    agent = row.value()
    ListedAgent { id: row.key(), name: agent.name, is_offered: agent.is_offered }
  })
}

export mutation add(_: Staff, edit db: State, edit tx: Tx, name: AgentName) -> Text {
  id = tx.new_id()
  db.agents.insert(id, Agent { name: free_name(db, id, name) })
  id
}

export mutation rename(
  manager: Staff,
  edit db: State,
  id: Text,
  name: Edit<AgentName>,
) -> AgentName {
  var agent = access.agent(db, manager, id)
  agent.name = free_name(db, id, name.over(agent.name))
  db.agents.put(id, agent)
  agent.name
}

export mutation set_offered(manager: Staff, edit db: State, id: Text, is_offered: Bool) {
  db.agents.put(id, Agent { ..access.agent(db, manager, id), is_offered })
}

// The seller that a manager chose, who needn't still be offered. `id` is an agent's, or
// `direct_id`.
pub fn chosen_seller(db: State, manager: Staff, id: Str) -> Seller {
  if id == direct_id { return :direct }
  _ = access.agent(db, manager, id)
  :agent(id)
}

// A guest has to type the name of an agent who's no longer offered, or who was only listed later.
// That's still the agent on the list.
pub fn seller_of(db: State, trip: Trip) -> Seller? {
  claim if trip.seller is some(:unlisted(name)) {
    every id, agent in db.agents.contents() {
      if unicode.name_key(agent.name) == unicode.name_key(name) { result == some(:agent(id)) }
    }
  }

  claim result == trip.seller
    or (trip.seller is some(:unlisted(name))
      and result is some(:agent(id))
      and db.agents.row(id) is some(agent)
      and unicode.name_key(agent.name) == unicode.name_key(name))

  if trip.seller is some(:unlisted(name))
      and db.agents.find(it => it.name, unicode.name_key(name)) is some((id, _)) {
    return :agent(id)
  }

  trip.seller
}

// It's empty if the guest hasn't said.
pub fn sold_by(db: State, trip: Trip) -> Text {
  seller = seller_of(db, trip) else return ""
  match seller {
    :agent(id) => db.agents.get(id)?.name else panic("an agent is never removed")
    :unlisted(name) => "{name} (not listed)"
    :direct => "Direct bookings"
  }
}

// Two agents with one name would split that agent's guests, and could hide a pattern.
fn free_name(db: State, id: Str, typed: AgentName) -> AgentName {
  if db.agents.find(it => it.name, unicode.name_key(typed)) is some((other_id, other))
      and other_id != id {
    fail calls.invalid("{other.name} is already on the list.", field: "name")
  }

  AgentName.of(unicode.trim(typed)) else typed
}
