import calls { Edit }
import tasks
import test_tabs { css }
import server/scenarios { TestClient }
import ../share/sellers { Seller }
import ../share/stages { Stage }
import ./account { joined, signed_in }
import ./change_seller { Lodge, open_lodge }
import ./desk
import ./main { play }
import ./people { invited }
import ./plans { own_plan, plan_for, rated }
import ./report { stay }

test "a manager says who typed names are, and the gaps follow" with scenarios, test_tabs {
  play(() => {
    (manager, di) = (signed_in("admin"), joined("di"))
    otter = manager.send(Server.agents.add("Otter Tours"))
    stay(manager, "ann", :unlisted("Ibis"), rated(3, 3, 3, 3), rated(1, 1, 1, 1))
    stay(manager, "bo", :unlisted("IBIS "), rated(3, 3, 3, 3), rated(2, 2, 2, 2))
    stay(manager, "cy", :unlisted("Oter"), rated(3, 3, 3, 3), rated(4, 4, 4, 4))
    _ = di.send(Server.plans.start(plan_for(rated(3, 3, 3, 3), :unlisted("oter"))))

    tab = manager.open_tab("/agents")
    expect tab.texts(css(".typed-name")) == ["“Ibis”", "“Oter”"]
    tab.click("Assign Ibis")
    expect tab.has_text(css("dialog"), "Count 2 trips for Ibis?")
    tab.click("Yes")
    tab.type("Who is Oter?", "Otter Tours")
    tab.click("Assign Oter")
    tab.click("Yes")
    expect tab.count(css(".typed-name")) == 0
    expect own_plan(di)?.seller == some(:agent(otter))

    groups = manager.send(Server.report.overview(:ever)).subjects[0].groups
    expect groups.map(group => "{group.name} {group.tally.gap() else 0}")
      == ["Ibis -15", "Otter Tours 10"]
  })
}

test "a name is assigned once, to an agent who exists, and only by a manager" with scenarios {
  play(() => {
    (manager, ann) = (signed_in("admin"), joined("ann"))
    _ = ann.send(Server.plans.start(plan_for(rated(3, 3, 3, 3), :unlisted("Ibis"))))
    expect ann.send(Server.unlisted.assign("Ibis", none)) fails e and e.kind is :forbidden
    expect manager.send(Server.unlisted.assign("Ibis", "made-up")) fails e and e.kind is :not_found
    manager.send(Server.unlisted.assign("Ibis", none))
    expect manager.send(Server.unlisted.assign("Ibis", none)) fails e
      and e.message == "“Ibis” has already been dealt with."
  })
}

// Takes three guests through a trip. They expect 3 of everything, and find `found`.
fn three_stays(manager: TestClient, family: Str, seller: Seller, found: Int) {
  for number in 1..=3 {
    stay(manager, "{family}{number}", seller, rated(3, 3, 3, 3), rated(found, found, found, found))
  }
}

fn first_verdict(manager: TestClient) -> Text {
  copy manager.open_tab("/gaps").texts(css(".verdict"))[0]
}

// Ibis's and Toucan's guests are shown together, where the two averages cancel out.
test "a typed agent's three reviews count against a verdict, whoever else typed a name"
    with scenarios, test_tabs {
  play(() => {
    // These would be the lodge's fault, and nobody's.
    sellers_found = each(1, 3)
    manager = signed_in("admin")
    three_stays(
      manager,
      "ann",
      :agent(manager.send(Server.agents.add("Otter Tours"))),
      sellers_found,
    )
    three_stays(manager, "di", :direct, sellers_found)
    three_stays(manager, "bo", :unlisted("Ibis"), 5)
    three_stays(manager, "cy", :unlisted("Toucan"), 1)
    expect first_verdict(manager) == "Too early to say why"
  })
}

test "guests who type the name of an agent on the list are that agent's" with scenarios, test_tabs {
  play(() => {
    manager = signed_in("admin")
    otter = manager.send(Server.agents.add("Otter Tours"))
    three_stays(manager, "ann", :agent(otter), 1)
    manager.send(Server.agents.set_offered(otter, false))
    three_stays(manager, "bo", :unlisted("otter tours "), 1)
    expect first_verdict(manager) == "Too early to say why"

    three_stays(manager, "cy", :direct, 3)
    expect first_verdict(manager) == "Likely oversold"
    expect manager.open_tab("/gaps").texts(css("td strong")) == ["Direct bookings", "Otter Tours"]
  })
}

// Ann typed Otter's name, and found the food 4 worse than she expected.
fn lodge_with_anns_review() -> Lodge {
  lodge = open_lodge()
  stay(lodge.manager, "ann", :unlisted("otter tours"), rated(0, 0, 5, 0), rated(0, 0, 1, 0))
  lodge
}

fn sold_by(manager: TestClient, stage: Stage) -> List<Text> {
  desk.rows_at(manager, stage).map(row => row.sold_by)
}

test "a name that's on the list can only be assigned to that agent" with scenarios, test_tabs {
  play(() => {
    Lodge { manager, otter, .. } = lodge_with_anns_review()
    (before, tab) = (desk.rows_at(manager, :reviewed), manager.open_tab("/agents"))
    tab.type("Who is otter tours?", each("Heron Travel", "A new agent"))
    tab.click("Assign otter tours")
    tab.click("Yes")
    expect desk.rows_at(manager, :reviewed) == before
    expect tab.texts(css(".form-error"))
      == ["“otter tours” is on the list as Otter Tours, so it can only be assigned to them."]

    tab.type("Who is otter tours?", "Otter Tours")
    tab.click("Assign otter tours")
    tab.click("Yes")
    expect desk.rows_at(manager, :reviewed)[0].seller == otter
  })
}

test "a renamed agent keeps the guests who typed their name and have arrived"
    with scenarios, test_tabs {
  play(() => {
    Lodge { manager, otter, heron, .. } = lodge_with_anns_review()
    typed = plan_for(rated(3, 3, 3, 3), :unlisted("Otter Tours"))
    _ = desk.arrived_on(joined("bo"), manager, typed)
    _ = manager.send(
      Server.agents.rename(otter.group_id(), Edit.of("Otter Tours", "Otter Tours Ltd"))
    )
    expect sold_by(manager, :reviewed) + sold_by(manager, :arrived)
      == ["Otter Tours Ltd", "Otter Tours Ltd"]
    tab = manager.open_tab("/agents/{otter.group_id()}")
    expect tab.texts(css("[data-subject=food] td"))[..4] == ["5.0", "1.0", "−4.0", "1"]
    expect manager.get("/reviews.csv").body.contains(`"Otter Tours Ltd","Food","5","1","-4"`)

    _ = joined("cy").send(Server.plans.start(typed))
    expect manager.send(Server.unlisted.list())
      == [TypedName { name: "Otter Tours", trip_count: 1 }]
    manager.send(Server.unlisted.assign("Otter Tours", heron.group_id()))
    expect sold_by(manager, :upcoming) == ["Heron Travel"]
    _ = manager.send(Server.agents.rename(heron.group_id(), Edit.of("Heron Travel", "Otter Tours")))
    expect sold_by(manager, :reviewed) + sold_by(manager, :arrived)
      == ["Otter Tours Ltd", "Otter Tours Ltd"]
  })
}

test "an upcoming trip's typed name is only its agent's until they're renamed" with scenarios {
  play(() => {
    Lodge { manager, otter, heron, .. } = open_lodge()
    _ = joined("di").send(Server.plans.start(plan_for(rated(3, 3, 3, 3), :unlisted("otter tours"))))
    expect manager.send(Server.unlisted.assign("OTTER TOURS", heron.group_id())) fails e
      and e.message.contains("on the list as Otter Tours")
    _ = manager.send(Server.agents.rename(otter.group_id(), Edit.of("Otter Tours", "Otters")))
    expect sold_by(manager, :upcoming) == ["otter tours (not listed)"]
  })
}

test "when a rename races an assignment to another agent, the reviewed trip stays where it was"
    with scenarios {
  play(() => {
    (Lodge { manager, otter, heron, .. }, (mia, _)) =
      (lodge_with_anns_review(), invited("mia", :manager))
    racing = [
      manager.new_call(Server.agents.rename(otter.group_id(), Edit.of("Otter Tours", "Otters"))),
      mia.new_call(Server.unlisted.assign("otter tours", heron.group_id())),
    ]

    expect simulate(only: [], () => tasks.map(racing, call => call.send().status())) == [200, 400]
    expect sold_by(manager, :reviewed) == ["Otters"]
  })
}
