// What the server saves, and the rules that it follows. Rows are held in memory, and each change is
// synced to a log on disk before the reply is sent.
import unicode
import server/members
import server/saved_state
import server/store
import ../share/sellers { AgentName }
import ./roles { Role }

// A form shows the message that follows each `where`.
pub type UserName = Text
  where not it.is_blank() and it.char_count() <= 100, "Enter a name of up to 100 characters."

// An agent is never removed, since old trips name them. Guests can only choose one who's offered.
pub data Agent { name: AgentName, is_offered: Bool = true }

pub data AgentIndexes { name: store.Index<Text> }

pub AgentIndexes is store.Indexes<Text, Agent> {
  fn add_keys(edit self, _id: Text, agent: Agent) { @name.add_unique(unicode.name_key(agent.name)) }
}

pub type State {
  pub names: store.Table<Text, UserName> = store.Table(),  // by user id
  pub agents: store.Table<Text, Agent, store.InMemory, AgentIndexes> = store.Table(),
}

pub State is store.Tables

pub const database = saved_state.Database<State>.new()

// Users sign in with an email address that they've shown is theirs. Their session is in a cookie.
pub const store_options: saved_state.Options = saved_state.Options {
  members: members.Options {
    token_transport: :cookie,
    names: :confirmed_emails,
    // So that an admin who leaves can be removed by another. Any admin can then demote or disable
    // the rest.
    top_role: Role.admin.rank(),
  },
}

pub State is saved_state.Stored {
  keeps_members = true
  keeps_jobs = true
  staff_role = Role.manager.rank()  // The lowest rank for an export that takes `Staff`.

  // This runs after every change, whichever mutation, job or sign-up made it. If a rule is broken,
  // nothing is saved. Each `proved require` says that no change in this program breaks its rule.
  fn rules(before: State, after: State, edit tx: saved_state.Tx) {
    State { names, agents } = after
    is_manager = tx.role >= Role.manager.rank()

    only_own_name = names.all_changes(before.names, (member_id, _, _) => member_id == tx.user_id)
    tx.guard_rule("only a manager can set someone else's name", only_own_name or is_manager)

    kept_agents = tx.keeps_rule(
      "only a manager changes the agents, and none is removed",
      agents.all_changes(before.agents, (_, _, agent) => is_manager and agent is not none),
    )
    proved require kept_agents
  }
}
