import calls { Edit }
import tasks
import test_tabs { BrowserTab, css }
import server/scenarios { anonymous, kill, start, wait }
import ./account { joined, signed_in }
import ./desk { arrive }
import ./main { play }
import ./people { invited }
import ./plans { plan_for, rated }

fn check_comparison(tab: BrowserTab) {
  expect tab.texts(css("article .badge"))
    == ["2 better", "Not rated twice", "As expected", "3 worse"]
  expect tab.texts(css(".before .rating")) == ["2, Fair", "Not rated", "4, Great", "5, Superb"]
  expect tab.texts(css(".after .rating")) == ["4, Great", "3, Good", "4, Great", "2, Fair"]
  expect tab.texts(css(".note")) == ["“Jaguars”", "“One frog”"]
  expect tab.attribute(css("[data-subject=wildlife] .expected"), "style") == "left: 100%;"
  expect tab.attribute(css("[data-subject=wildlife] .found"), "style") == "left: 25%;"
}

test "a review unseals the expectations, for the guest and the manager" with scenarios, test_tabs {
  play(() => {
    (ann, manager) = (joined("ann"), signed_in("admin"))
    var expected = rated(2, 0, 4, 5)
    expected.wildlife.note = "Jaguars"
    id = ann.send(Server.plans.start(plan_for(expected)))
    arrive(manager, id)
    expect manager.send(Server.desk.review(id)) fails e
      and e.message.contains("hasn't been reviewed")

    tab = ann.open_tab("/")
    for choice in ["Boat ride: 4, Great", "Rooms: 3, Good", "Food: 4, Great", "Wildlife: 2, Fair"] {
      tab.click(choice)
    }

    tab.type("Wildlife: note", "One frog")
    tab.click("Send my review")
    tab.click("Not yet")
    wait(5s)
    tab.reload()
    expect not tab.received_text().contains("Jaguars")
    tab.click("Send my review")
    tab.click("Send")
    check_comparison(tab)

    office = manager.open_tab("/guests?stage=reviewed")
    office.click("Read ann's review")
    check_comparison(office)
  })
}

test "a review is sent once, whatever the network does" with scenarios, test_tabs {
  play(() => {
    ann = joined("ann")
    arrive(signed_in("admin"), ann.send(Server.plans.start(plan_for(rated(3, 3, 3, 3)))))
    tab = ann.open_tab("/")
    tab.click("Food: 1, Poor")
    tab.click("Send my review")
    tab.set_network(each(:lost_request(1), :lost_reply(1), :repeat(5s)))
    tab.click("Send")
    wait(45s)
    expect tab.is_visible("2 worse") and not tab.screen().contains("already reviewed")
  })
}

test "a review is refused if it's early, empty, a second one or someone else's" with scenarios {
  play(() => {
    (ann, manager, found) = (joined("ann"), signed_in("admin"), rated(1, 2, 3, 4))
    id = ann.send(Server.plans.start(plan_for(rated(3, 3, 3, 3))))
    sending = Server.trips.review(id, found)
    expect ann.send(sending) fails e and e.message.contains("once the lodge has marked you")
    arrive(manager, id)
    expect ann.send(Server.trips.review(id, rated(0, 0, 0, 0))) fails e
      and e.message == "Rate at least one subject."
    expect joined("bo").send(sending) fails e and e.kind is :not_found
    expect manager.send(sending) fails e and e.kind is :not_found
    expect anonymous().send(sending) fails e and e.kind is :signed_out

    ann.send(sending)
    kill()
    start([])
    expect ann.send(Server.trips.review(id, rated(5, 5, 5, 5))) fails e
      and e.message.contains("already reviewed")
    expect manager.send(Server.desk.review(id)).comparison.found == found
  })
}

test "a review is saved whole and once, even if the server crashes" with scenarios {
  play(() => {
    (ann, expected, found) = (joined("ann"), rated(3, 3, 3, 3), rated(1, 2, 3, 4))
    id = ann.send(Server.plans.start(plan_for(expected)))
    arrive(signed_in("admin"), id)
    same_call = ann.with_header("idempotency-key", "the-review")
    _ = simulate(() => same_call.post_call(Server.trips.review(id, found)))
    same_call.send(Server.trips.review(id, found))
    expect ann.send(Server.trips.mine())[0].progress == :reviewed(Comparison { expected, found })
  })
}

test "a guest who comes back starts afresh, and can still review the last trip"
    with scenarios, test_tabs {
  play(() => {
    ann = joined("ann")
    arrive(signed_in("admin"), ann.send(Server.plans.start(plan_for(rated(5, 5, 5, 5)))))
    tab = ann.open_tab("/")
    tab.click("Add your next trip")
    expect not tab.is_checked("Food: 5, Superb")
    tab.type("When do you arrive?", "2027-09-01")
    for control in ["I booked with the lodge", "Food: 2, Fair", "Save my expectations"] {
      tab.click(control)
    }

    expect tab.is_visible("Not reviewed yet") and tab.is_checked("Food: 2, Fair")
    for control in ["March 1, 2027", "Food: 4, Great", "Send my review", "Send"] {
      tab.click(control)
    }

    expect tab.is_visible("1 worse")
  })
}

test "a guest who becomes a manager still can't see what's sealed" with scenarios {
  play(() => {
    ((ann, ann_id), admin) = (invited("ann"), signed_in("admin"))
    id = ann.send(Server.plans.start(plan_for(rated(3, 3, 3, 3))))
    arrive(admin, id)
    admin.send(Server.people.set_role(ann_id, :manager))
    promoted = signed_in("ann")
    expect promoted.send(Server.trips.mine())[0].progress is :arrived
    expect promoted.send(Server.desk.review(id)) fails e and e.kind is :not_found
  })
}

test "when two reviews of a trip are sent at once, the one that's accepted is the one that's kept"
    with scenarios {
  play(() => {
    (ann, manager) = (joined("ann"), signed_in("admin"))
    id = desk.arrived_on(ann, manager, plan_for(rated(3, 3, 3, 3)))
    reviews = [rated(1, 1, 1, 1), rated(5, 5, 5, 5)]
    replies = simulate(
      only: [],
      () => tasks.map(reviews, found => ann.post_call(Server.trips.review(id, found))),
    )
    expect replies.map(reply => reply.status()).sorted() == [200, 400]
    accepted = if replies[0].status() == 200 { 0 } else { 1 }
    expect manager.send(Server.desk.review(id)).comparison.found == reviews[accepted]
  })
}

test "when a save races the arrival, it's locked in only if the guest was told that it's saved"
    with scenarios {
  play(() => {
    (ann, manager) = (joined("ann"), signed_in("admin"))
    (first, second) = (plan_for(rated(3, 3, 3, 3)), plan_for(rated(5, 5, 5, 5)))
    id = ann.send(Server.plans.start(first))
    racing = [
      ann.new_call(Server.plans.revise(id, Edit.of(first, second))),
      manager.new_call(Server.desk.mark_arrived(desk.seen_booking(manager, id))),
    ]

    replies = simulate(only: [], () => tasks.map(racing, call => call.send()))
    expect replies[0].status() is 200 | 400 and replies[1].status() == 200
    ann.send(Server.trips.review(id, rated(1, 1, 1, 1)))
    locked = if replies[0].status() == 200 { second } else { first }
    expect manager.send(Server.desk.review(id)).comparison.expected == locked.expected
  })
}
