// The names that guests typed when their agent wasn't on the list. Until a manager says which agent
// each one is, its guests count toward nobody in particular.
import calls
import unicode
import server/backend { Staff, Tx }
import ../share/sellers { AgentName }
import ./access
import ./agents
import ./state { State, Trip }

// Names that differ only in case or in the spaces around them are one.
pub data TypedName { key name: AgentName, trip_count: Int }

export query list(manager: Staff, db: State) -> List<TypedName> {
  var found = Map<Text, TypedName>()
  for (_, trip) in access.unlisted_trips(db, manager) {
    some(:unlisted(name)) = trip.seller else continue
    found.get_or_insert(unicode.name_key(name), TypedName { name, trip_count: 0 }).trip_count += 1
  }

  found.values()
}

// Gives every trip with this typed name to that agent, or with none, to a new agent of that name.
// A name that's on the list already counts for its agent, so nobody else can be given it.
export mutation assign(
  manager: Staff,
  edit db: State,
  edit tx: Tx,
  typed: AgentName,
  agent_id: Text?,
) {
  trip_ids = db.trips.all_with_key(it => it.unlisted_name, unicode.name_key(typed)).keys()
  if trip_ids.is_empty() { fail calls.invalid("“{typed}” has already been dealt with.") }

  if db.agents.find(it => it.name, unicode.name_key(typed)) is some((owner_id, owner))
      and agent_id != owner_id {
    fail calls.invalid(
      "“{typed}” is on the list as {owner.name}, so it can only be assigned to them."
    )
  }

  id = agent_id else agents.add(manager, edit db, edit tx, typed)
  _ = access.agent(db, manager, id)
  for trip_id in trip_ids {
    trip = access.any_trip(db, manager, trip_id)
    if trip.seller is some(:unlisted(_)) {
      db.trips.put(trip_id, Trip { ..trip, seller: :agent(id) })
    }
  }
}
