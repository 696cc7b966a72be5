import test_tabs { css }
import server/scenarios { anonymous }
import ./account { joined, signed_in }
import ./main { play }

test "a manager adds agents, renames one and stops offering it" with scenarios, test_tabs {
  play(() => {
    manager = signed_in("admin")
    tab = manager.open_tab("/agents")
    expect tab.has_text(css(".empty"), "No agents yet")
    for name in ["Otter Tours", " heron Travel "] {
      tab.type("New agent", name)
      tab.click("Add agent")
    }

    expect tab.texts(css(".agent-name")) == ["heron Travel", "Otter Tours"]
    tab.click("Rename heron Travel")
    tab.type("Name", "Heron Travel")
    tab.click("Save")
    tab.click("Offer Otter Tours to guests")
    listed = manager.send(Server.agents.list()).map(agent => "{agent.name}: {agent.is_offered}")
    expect listed == ["Heron Travel: true", "Otter Tours: false"]
  })
}

test "two agents can't have one name, however it's typed" with scenarios, test_tabs {
  play(() => {
    manager = signed_in("admin")
    _ = manager.send(Server.agents.add("Otter Tours"))
    heron = manager.send(Server.agents.add("Heron Travel"))
    expect manager.send(Server.agents.rename(heron, Edit.of("Heron Travel", "otter tours"))) fails e
      and e.message == "Otter Tours is already on the list."

    tab = manager.open_tab("/agents")
    tab.type("New agent", "OTTER TOURS ")
    tab.click("Add agent")
    expect tab.is_visible("Otter Tours is already on the list.")
  })
}

test "neither a guest nor a visitor can change the agents" with scenarios {
  play(() => {
    expect joined("ann").send(Server.agents.add("Ann's Tours")) fails e and e.kind is :forbidden
    expect anonymous().send(Server.agents.add("Any Tours")) fails e and e.kind is :signed_out
  })
}
