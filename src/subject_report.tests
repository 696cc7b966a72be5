import test_tabs { css }
import server/scenarios { wait }
import ../share/sellers { Seller }
import ./account { joined, signed_in }
import ./desk { arrive }
import ./main { play }
import ./plans { plan_for, rated }
import ./report { fill_lodge, stay, travel }
import ./trips
import ./agents

test "a red cell leads to what that agent's guests were promised" with scenarios, test_tabs {
  play(() => {
    manager = signed_in("admin")
    fill_lodge(manager)
    tab = manager.open_tab("/gaps")
    tab.click("Otter Tours, Wildlife: −1.7, possibly chance")
    expect tab.texts(css(".seller strong")) == ["All guests", "Otter Tours", "Heron Travel"]
    expect tab.texts(css(".seller b")) == ["−0.7", "−1.7", "+0.3"]
    expect tab.texts(css("[aria-pressed=true] .legend span")) == ["Expected 4.7", "Found 3.0"]
    expect tab.texts(css(".months b")) == ["−1.7"]
    expect tab.texts(css(".remarks .note")) == ["“Jaguars”", "“One frog”"]
    expect tab.texts(css(".remarks .badge")) == ["3 worse"]
      and tab.count(css(".remarks .danger")) == 0

    tab.click(css(".seller", showing: "Heron Travel"))
    expect tab.texts(css(".months b")) == ["+0.3"]
    expect tab.is_visible("Nobody has written about this.")
  })
}

test "a cell with no gap doesn't pass its guests off as everyone" with scenarios, test_tabs {
  play(() => {
    manager = signed_in("admin")
    fill_lodge(manager)
    tab = manager.open_tab("/gaps")
    tab.click("Agents not on the list, Wildlife: –")
    expect tab.is_visible("Nobody has written about this.")
    expect tab.is_visible("Agents not on the list: what they were promised, and what they found.")
  })
}

test "the remarks and the months are headed by whoever they're narrowed to"
    with scenarios, test_tabs {
  play(() => {
    manager = signed_in("admin")
    fill_lodge(manager)
    listed = manager.send(Server.agents.list()).map(agent => (agent.id, Text(agent.name)))

    // Nobody has booked directly, so there's no row for that.
    others: List<(Text, Text)> = [
      ("unlisted", "Agents not on the list"),
      ("direct", "This seller's guests"),
    ]
    tab = manager.open_tab("/gaps")
    for subject in Subject.all {
      for (id, name) in listed + others {
        tab.visit("/gaps/{subject.name}?seller={id}")
        headings = tab.texts(css("section hgroup p")).map(text => Text(text.cut(':').0))
        expect not headings.is_empty() and headings.all(whose => whose == name)
      }
    }
  })
}

test "each month has its own guests' gap, and a quiet month keeps its place"
    with scenarios, test_tabs {
  play(() => {
    // Bo is the first to book, but Ann is the first to arrive.
    bos_trip = joined("bo").send(Server.plans.start(plan_for(rated(3, 3, 3, 3))))
    stay(signed_in("admin"), "ann", :direct, rated(3, 3, 5, 3), rated(3, 3, 3, 3))
    wait(61 * 24h)
    arrive(signed_in("admin"), bos_trip)
    signed_in("bo").send(Server.trips.review(bos_trip, rated(3, 3, 4, 3)))
    stay(signed_in("admin"), "cy", :direct, rated(3, 3, 0, 3), rated(3, 3, 1, 3))
    tab = signed_in("admin").open_tab("/gaps/food")
    expect tab.texts(css(".months .name")) == ["Mar", "Apr", "May"]
    expect tab.texts(css(".months b")) == ["−2.0", "–", "+1.0"]
    expect tab.attribute(css(".bar.down"), "style") == "height: 50%;"
    expect tab.attribute(css(".bar:not(.down)"), "style") == "height: 25%;"
    tab.type("Period", "Last 30 days")
    expect tab.texts(css(".months .name")) == ["May"] and tab.texts(css(".seller b"))[0] == "+1.0"
    tab.visit("/guests?stage=reviewed")
    expect tab.texts(css("td strong")) == ["cy", "bo", "ann"]
  })
}

test "a guest who comes back counts once, and each of their trips is in the gap"
    with scenarios, test_tabs {
  play(() => {
    (manager, ann) = (signed_in("admin"), joined("ann"))
    otter = Seller.agent(manager.send(Server.agents.add("Otter Tours")))
    for (seller, found) in [(otter, 1), (otter, 2), (Seller.direct, 4)] {
      travel(manager, ann, seller, rated(0, 0, 5, 0), rated(0, 0, found, 0))
    }

    stay(manager, "bo", :direct, rated(0, 0, 5, 0), rated(0, 0, 5, 0))
    tab = manager.open_tab("/gaps/food")
    expect tab.texts(css(".seller strong")) == ["All guests", "Otter Tours", "Direct bookings"]
    expect tab.texts(css(".gap-chip")) == ["−2.0 2 guests", "−3.5 1 guest", "−0.5 2 guests"]

    // A bare number under a month would read as a date.
    tab.resize(390, 800)
    expect tab.texts(css(".months small")) == ["2 guests"]
    expect tab.count(css(".months .wide-only")) == 0
  })
}

test "remarks come newest first, a page at a time" with scenarios, test_tabs {
  play(() => {
    manager = signed_in("admin")
    var found = rated(3, 3, 3, 3)
    for number in 1..=13 {
      found.food.note = "{number}"
      stay(manager, "guest{number}", :direct, rated(3, 3, 3, 3), found)
    }

    tab = manager.open_tab("/gaps/food")
    expect tab.count(css(".note")) == 12 and tab.texts(css(".note"))[0] == "“13”"
    tab.click("Older")
    expect tab.texts(css(".note")) == ["“1”"] and not tab.is_visible("Older")
    expect manager.send(Server.subject_report.read(:food, :ever, none, 999)).remarks.is_empty()
  })
}

test "a subject with no reviews has an empty report" with scenarios, test_tabs {
  play(() => {
    tab = signed_in("admin").open_tab("/gaps/boat")
    expect tab.is_visible("Too few reviews") and tab.count(css(".months")) == 0
  })
}

test "the chart ends with the latest month, and doesn't mix it with last year's" {
  responses = [("2026-01-31", 1), ("2026-02-28", 2), ("2027-01-01", 4), ("2027-01-31", 5)].map(
    ((day, found)) => Response {
      ..gaps.on_food(:otter, 3, answers.Rating.of(found)),
      arrived_on: time.Date.parse(day) else panic("not a date"),
    }
  )

  months = by_month(responses, :food)
  expect months.size == 12
    and "{months[0].first_day} {months[11].first_day}" == "2026-02-01 2027-01-01"
  expect months.filter_map(month => month.tally.gap()) == [-10, 15]
}
