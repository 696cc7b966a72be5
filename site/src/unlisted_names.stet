// Where a manager says which agent a guest meant by the name that they typed.
import widgets/dialog
import ../../src/agents { ListedAgent }
import ../../src/unlisted { TypedName }

pub view UnlistedNames(names: List<TypedName>, agents: List<ListedAgent>) {
  <section>
    <hgroup>
      <h2>"Named by guests"</h2>
      <p>
        "These guests didn't find their agent on the list. Say who each is, so that the gaps count them."
      </p>
    </hgroup>
    <ul class="list">
      for typed in names { <NameRow typed={typed} agents={agents}/> }
    </ul>
  </section>
}

view NameRow(typed: TypedName, agents: List<ListedAgent>) {
  live trips = typed.trip_count.with_noun("trip", "trips")

  fn assign(agent_id: Text?) {
    name = copy typed.name
    agent = agents.first_where(it => it.id == agent_id)?.name else name
    if await dialog.confirm(
      "Count {@trips} for {agent}?",
      detail: "This can't be undone.",
      accept: "Yes",
    ) {
      await Server.unlisted.assign(name, agent_id)
    }
  }

  <li>
    <div><strong class="typed-name">"“{typed.name}”"</strong><small>{@trips}</small></div>
    <form class="row" on.submit={await assign(form)}>
      <select name="agent_id" aria-label="Who is {typed.name}?">
        <option value="">"A new agent"</option>
        for agent in agents { <option value={agent.id}>{agent.name}</option> }
      </select>
      <button aria-label="Assign {typed.name}">"Assign"</button>
    </form>
  </li>
}
