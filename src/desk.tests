import calls { Edit }
import tasks
import test_tabs { css }
import server/scenarios { TestClient, becomes_true, kill, start, wait }
import ../share/sellers { AgentName }
import ./account { joined, signed_in }
import ./main { play }
import ./people { invited }
import ./plans { Plan, march, plan_for, rated }
import ./trips

pub fn rows_at(manager: TestClient, stage: Stage) -> List<DeskRow> {
  manager.send(Server.desk.list(stage, Query {})).page.rows
}

pub fn seen_booking(manager: TestClient, id: Str) -> Seen<Booking> {
  row = rows_at(manager, :upcoming).first_where(it => it.booking.id == id) else panic("not coming")
  Seen.of(row.booking)
}

pub fn row_of(manager: TestClient, id: Str) -> DeskRow {
  rows = Stage.all.flat_map(stage => rows_at(manager, stage))
  rows.first_where(it => it.booking.id == id) else panic("no such trip")
}

pub fn seen_sale(manager: TestClient, id: Str) -> Seen<Sale> {
  Seen.of(Sale { id, seller: row_of(manager, id).seller })
}

pub fn arrive(manager: TestClient, id: Str) {
  manager.send(Server.desk.mark_arrived(seen_booking(manager, id)))
}

// Has a guest send a plan and arrive, and returns the trip's id.
pub fn arrived_on(guest: TestClient, manager: TestClient, plan: Plan) -> Text {
  id = guest.send(Server.plans.start(plan))
  arrive(manager, id)
  id
}

test "the desk lists who's coming, soonest first, and marks an arrival" with scenarios, test_tabs {
  play(() => {
    manager = signed_in("admin")
    otter = manager.send(Server.agents.add("Otter Tours"))
    _ = joined("ann").send(Server.plans.start(plan_for(rated(3, 3, 3, 3), :agent(otter), day: 9)))
    _ = joined("bo").send(Server.plans.start(plan_for(rated(3, 3, 3, 3), :direct, day: 1)))
    _ = joined("cy")
      .send(Server.plans.start(plan_for(rated(3, 3, 3, 3), :unlisted("Ibis"), day: 2)))
    wait(24h)

    tab = signed_in("admin").open_tab("/guests")
    expect tab.texts(css("td strong")) == ["bo", "cy", "ann"]
    expect tab.texts(css("td .badge")) == ["Overdue", "Today"]
    expect tab.texts(css(".sold-by")) == ["Direct bookings", "Ibis (not listed)", "Otter Tours"]
    tab.click("Mark ann as arrived")
    expect tab.has_text(css("dialog"), "They aren't due until Mar 9, 2027.")
    tab.click("Yes, they're here")
    expect tab.texts(css("[role=tab]")) == ["Coming (2)", "Arrived (1)", "Reviewed (0)"]

    tab.click("More for bo")
    tab.click("Remove trip")
    tab.click("Remove")
    expect tab.texts(css("td strong")) == ["cy"]
    tab.click("Arrived (1)")
    expect tab.texts(css("td strong")) == ["ann"]
    expect tab.is_visible("Mar 2, 2027") and tab.is_visible("Sealed")
  })
}

test "the desk is searched, sorted and paged on the server" with scenarios {
  play(() => {
    for name in ["bo", "cy", "ann"] {
      seller: AgentName = if name == "cy" { "Heron" } else { "Íbis" }
      _ = joined(name).send(Server.plans.start(plan_for(rated(3, 3, 3, 3), :unlisted(seller))))
    }

    for (query, names) in [
      (Query { search: "ibis", sort: "name" }, "ann bo"),
      (Query { sort: "-name", page: 2, page_size: 2 }, "ann"),
      (Query { sort: "sold_by" }, "cy bo ann"),
    ] {
      page = signed_in("admin").send(Server.desk.list(:upcoming, query)).page
      expect page.rows.map(row => row.booking.name).join(" ") == names
    }
  })
}

test "an arrival takes the form off the guest's open page" with scenarios, test_tabs {
  play(() => {
    ann = joined("ann")
    id = ann.send(Server.plans.start(plan_for(rated(3, 3, 3, 3))))
    tab = ann.open_tab("/")
    tab.type("Food: note", "Piranha")
    tab.click("Save my expectations")
    tab.type("Rooms: note", "Hammocks")
    arrive(signed_in("admin"), id)
    expect becomes_true(15s, () => tab.has_text(css("main"), "Your expectations are sealed"))
    expect not tab.screen().contains("Piranha")
    tab.reload()
    expect not tab.screen().contains("Piranha") and not tab.screen().contains("Hammocks")
  })
}

test "a save that's overtaken by the arrival is refused, and the guest is told"
    with scenarios, test_tabs {
  play(() => {
    (ann, manager) = (joined("ann"), signed_in("admin"))
    id = ann.send(Server.plans.start(plan_for(rated(3, 3, 3, 3))))
    tab = ann.open_tab("/")
    tab.click("Food: 1, Poor")
    tab.set_network(:late_request(5s))
    tab.click("Save my expectations")
    arrive(manager, id)
    expect becomes_true(20s, () => tab.screen().contains("so your expectations are locked"))
    wait(30s)
    expect tab.has_text(css("main"), "Your expectations are sealed")
    ann.send(Server.trips.review(id, rated(2, 2, 2, 2)))
    expect manager.send(Server.desk.review(id)).comparison.expected == rated(3, 3, 3, 3)
  })
}

test "the lock outlasts a restart, and a right guess is refused just as a wrong one is"
    with scenarios {
  play(() => {
    (ann, plan) = (joined("ann"), plan_for(rated(3, 3, 3, 3)))
    id = ann.send(Server.plans.start(plan))
    arrive(signed_in("admin"), id)
    kill()
    start([])
    locked = "The lodge has marked you as arrived, so your expectations are locked."
    for guess in [copy plan, plan_for(rated(1, 1, 1, 1))] {
      expect ann.send(Server.plans.revise(id, Edit.of(guess, plan))) fails e and e.message == locked
    }

    expect ann.send(Server.plans.cancel(id)) fails e and e.message == locked
  })
}

test "when two managers mark and remove a trip at once, just one succeeds" with scenarios {
  play(() => {
    managers = [signed_in("admin"), invited("mia", :manager).0]
    id = joined("ann").send(Server.plans.start(plan_for(rated(3, 3, 3, 3))))
    seen = seen_booking(managers[0], id)
    (marking, removing) = (Server.desk.mark_arrived(seen), Server.desk.remove(seen))
    replies = simulate(only: [], () => {
      tasks.map_index(3, i => managers[i % 2].post_call(if i == 0 { removing } else { marking }))
    })

    expect replies.count(reply => reply.status() == 200) == 1
    arrived = if replies[0].status() == 200 { 0 } else { 1 }
    expect managers[0].send(Server.desk.counts()) == Counts { upcoming: 0, arrived, reviewed: 0 }
  })
}

test "a trip isn't marked from a screen that's behind, or by its own guest" with scenarios {
  play(() => {
    (ann, manager, plan) = (joined("ann"), signed_in("admin"), plan_for(rated(3, 3, 3, 3)))
    id = ann.send(Server.plans.start(plan))
    seen = seen_booking(manager, id)
    expect ann.send(Server.desk.mark_arrived(seen)) fails e and e.kind is :forbidden
    _ = ann.send(Server.plans.revise(id, Edit.of(plan, Plan { ..plan, arrives_on: march(20) })))
    expect manager.send(Server.desk.mark_arrived(seen)) fails e and e.code == "changed_elsewhere"

    seen_again = seen_booking(manager, id)
    manager.send(Server.desk.mark_arrived(seen_again))
    expect manager.send(Server.desk.remove(seen_again)) fails e
      and e.message == "ann has already been marked as arrived."
  })
}
