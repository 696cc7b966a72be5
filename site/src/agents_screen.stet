// Where the managers keep the list of agents that guests choose from.
import editing { Draft }
import ../../src/agents { ListedAgent }
import ./layout { Shell }
import ./unlisted_names { UnlistedNames }
import ../../src/unlisted

view AgentsScreen() at "/agents" in Shell {
  live listed = await Server.agents.list()
  live typed_names = await Server.unlisted.list()

  <title>"Agents"</title>
  <header>
    <hgroup>
      <h1>"Agents"</h1>
      <p>"Guests choose from this list when they say who sold them their trip."</p>
    </hgroup>
    <NewAgentForm/>
  </header>
  if @listed.is_empty() {
    <p class="empty">"No agents yet. Add each one who sells trips to the lodge."</p>
  } else {
    <ul class="list agents">
      for agent in @listed { <AgentRow agent={agent}/> }
    </ul>
  }
  if not @typed_names.is_empty() { <UnlistedNames names={@typed_names} agents={@listed}/> }
}

view NewAgentForm() {
  <form
    class="row"
    on.submit={
      _ = await Server.agents.add(form)
      form.reset()
    }
  >
    <div><input name="name" aria-label="New agent" placeholder="An agent's name" required/></div>
    <button class="primary">"Add agent"</button>
  </form>
}

view AgentRow(agent: ListedAgent) {
  live is_offered =
    Server.agents.set_offered.pending_for(agent.id)?.is_offered else agent.is_offered
  var is_renaming = false

  <li tabindex="-1">
    if @is_renaming {
      <RenameForm agent={agent} on.close={@is_renaming = false}/>
    } else {
      <div>
        <a href="/agents/{agent.id}">
          <strong class="agent-name" class.muted={not @is_offered}>{agent.name}</strong>
        </a>
      </div>
      <label>
        <input
          type="checkbox"
          role="switch"
          aria-label="Offer {agent.name} to guests"
          checked={@is_offered}
          on.change={Server.agents.set_offered(agent.id, checked)}
        />
        "Offer to guests"
      </label>
      <button class="small" aria-label="Rename {agent.name}" on.click={@is_renaming = true}>
        "Rename"
      </button>
    }
  </li>
}

view RenameForm(agent: ListedAgent, on.close) {
  var draft = Draft.of(agent.name)

  <form
    class="row"
    edits={edit @draft}
    key={agent.id}
    on.submit={
      await Server.agents.rename(agent.id, form)
      on.close()
    }
  >
    <div><input aria-label="Name" value={edit @draft} required autofocus/></div>
    <button>"Save"</button>
    <button type="button" class="ghost" on.click={on.close()}>"Cancel"</button>
  </form>
}
