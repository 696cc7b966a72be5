// Who may see and do what. Queries and mutations get their rows from these functions, and don't
// test the user themselves. One that takes `Staff` is for managers, since only they can get one.
import calls
import server/backend { Staff }
import ./state { Agent, State }

pub fn agent(db: State, _manager: Staff, id: Str) -> Agent {
  db.agents.get(id) else fail calls.not_found("That agent isn't on the list.")
}
