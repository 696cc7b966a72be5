import test_tabs { css }
import server/scenarios { TestClient, wait }
import ../share/answers { Answer, Rating }
import ./account { joined, signed_in }
import ./main { play }
import ./trips
import ./agents

// A scene starts on March 1.
pub fn march(day: Int) -> time.Date { time.Date.of(2027, 3, day) else panic("not a day in March") }

// Takes the ratings of the boat ride, rooms, food and wildlife, with 0 for one that's skipped.
pub fn rated(boat: Int, rooms: Int, food: Int, wildlife: Int) -> Answers {
  Answers {
    boat: Answer { rating: Rating.of(boat) },
    rooms: Answer { rating: Rating.of(rooms) },
    food: Answer { rating: Rating.of(food) },
    wildlife: Answer { rating: Rating.of(wildlife) },
  }
}

pub fn plan_for(expected: Answers, seller: Seller = :direct, day: Int = 9) -> Plan {
  Plan { arrives_on: march(day), seller, expected }
}

pub fn own_plan(guest: TestClient) -> Plan? {
  if guest.send(Server.trips.mine()).first()?.progress is some(:upcoming(plan)) {
    plan
  } else {
    none
  }
}

test "a guest says what they expect, changes their mind, and then doesn't come"
    with scenarios, test_tabs {
  play(() => {
    otter = signed_in("admin").send(Server.agents.add("Otter Tours"))
    ann = joined("ann")
    tab = ann.open_tab("/")
    tab.type("When do you arrive?", "2027-03-09")
    tab.click("A travel agent")
    tab.type("Your agent", "Otter Tours")
    for choice in ["Boat ride: 2, Fair", "Rooms: 3, Good", "Wildlife: 5, Superb"] {
      tab.click(choice)
    }

    tab.type("Wildlife: note", "Jaguars")
    tab.click("Save my expectations")
    var expected = rated(2, 3, 0, 5)
    expected.wildlife.note = "Jaguars"
    expect own_plan(ann) == plan_for(expected, :agent(otter))

    tab.reload()
    expect tab.is_checked("Rooms: 3, Good")
    expect tab.attribute("Food: No idea", "aria-pressed") == "true"
    tab.click("Rooms: No idea")
    tab.click("An agent who isn't on that list")
    tab.type("Your agent's name", "Heron Travel")
    tab.click("Save my expectations")
    expected.rooms.rating = none
    expect own_plan(ann) == plan_for(expected, :unlisted("Heron Travel"))

    tab.click("I'm no longer coming")
    tab.click("Remove trip")
    expect ann.send(Server.trips.mine()).is_empty()
  })
}

test "each mistake in a plan is explained" with scenarios, test_tabs {
  play(() => {
    tab = joined("ann").open_tab("/")
    for (date, message) in [
      ("2027-02-28", "That day has already passed."),
      ("2207-03-01", "That's years away. Check the date."),
      ("2027-03-01", "Say who sold you the trip."),
    ] {
      tab.type("When do you arrive?", date)
      tab.click("Save my expectations")
      expect tab.texts(css(".field-error")) == [message]
    }

    tab.click("I booked with the lodge")
    tab.click("Save my expectations")
    expect tab.is_visible("Rate at least one subject.")
  })
}

test "a guest whose day has passed can still change their answers" with scenarios {
  play(() => {
    (ann, plan) = (joined("ann"), plan_for(rated(3, 3, 3, 3), day: 1))
    id = ann.send(Server.plans.start(plan))
    wait(25h)
    revised = plan_for(rated(4, 4, 4, 4), day: 1)
    expect ann.send(Server.plans.revise(id, Edit.of(plan, revised))) == revised
  })
}

test "an agent who's no longer offered can be kept, but not chosen" with scenarios {
  play(() => {
    (manager, ann, bo) = (signed_in("admin"), joined("ann"), joined("bo"))
    otter = manager.send(Server.agents.add("Otter Tours"))
    plan = plan_for(rated(3, 3, 3, 3), :agent(otter))
    id = ann.send(Server.plans.start(plan))
    manager.send(Server.agents.set_offered(otter, false))

    expect ann.send(Server.plans.agent_choices()).map(agent => agent.name) == ["Otter Tours"]
    _ = ann.send(Server.plans.revise(id, Edit.of(plan, Plan { ..plan, arrives_on: march(10) })))
    expect bo.send(Server.plans.agent_choices()).is_empty()
    for agent_id in [otter, "made-up"] {
      expect bo.send(Server.plans.start(Plan { ..plan, seller: :agent(agent_id) })) fails e
        and e.message.contains("isn't on the lodge's list")
    }
  })
}

test "a guest has one upcoming trip, which nobody else can touch" with scenarios {
  play(() => {
    (ann, plan) = (joined("ann"), plan_for(rated(3, 3, 3, 3)))
    id = ann.send(Server.plans.start(plan))
    expect ann.send(Server.plans.start(plan)) fails e and e.message.contains("already have a trip")
    expect signed_in("admin").send(Server.plans.start(plan)) fails e and e.kind is :forbidden
    for other in [joined("bo"), signed_in("admin")] {
      expect other.send(Server.trips.mine()).is_empty()
      expect other.send(Server.plans.revise(id, Edit.of(plan, plan))) fails e
        and e.kind is :not_found
      expect other.send(Server.plans.cancel(id)) fails e and e.kind is :not_found
    }
  })
}
