// The desk's "Change who sold it".
import calls { Edit }
import tasks
import test_tabs { BrowserTab, css }
import server/scenarios { TestClient, anonymous, becomes_true, checkpoint, kill, start, wait }
import ../share/sellers { AgentName, Seller }
import ../share/stages { Stage }
import ./account { joined, signed_in }
import ./agents
import ./desk { arrive, arrived_on, row_of, seen_booking, seen_sale }
import ./main { play }
import ./outreach
import ./people { invited }
import ./plans { Plan, march, plan_for, rated }
import ./report { listed }
import ./trips

// Otter and Heron are offered to guests, and Tapir no longer is.
pub data Lodge { manager: TestClient, otter: Seller, heron: Seller, tapir: Seller }

pub fn open_lodge() -> Lodge {
  manager = signed_in("admin")
  (otter, heron) = (listed(manager, "Otter Tours"), listed(manager, "Heron Travel"))
  tapir = listed(manager, "Tapir Trips")
  manager.send(Server.agents.set_offered(tapir.group_id(), false))
  Lodge { manager, otter, heron, tapir }
}

// Returns the trip's id.
fn book(guest: TestClient, seller: Seller) -> Text {
  guest.send(Server.plans.start(plan_for(rated(3, 3, 3, 3), seller)))
}

fn give(manager: TestClient, id: Str, seller: Seller) {
  manager.send(Server.desk.change_seller(seen_sale(manager, id), seller.group_id()))
}

test "an upcoming trip goes to any listed agent, or to direct bookings, and stays there"
    with scenarios {
  play(() => {
    Lodge { manager, heron, tapir, .. } = open_lodge()
    manager.send(Server.outreach.add_guest("Ann", "ann@example.com", march(9)))
    before = copy desk.rows_at(manager, :upcoming)[0]
    for (seller, sold_by) in [
      (heron, "Heron Travel"),
      (Seller.direct, "Direct bookings"),
      (tapir, "Tapir Trips"),
    ] {
      give(manager, before.booking.id, seller)
      kill()
      start([])
      expect row_of(manager, before.booking.id) == desk.DeskRow { ..before, seller, sold_by }
    }
  })
}

test "a guest, a visitor, an unknown agent, a typed name and a removed trip are refused"
    with scenarios {
  play(() => {
    (Lodge { manager, otter, .. }, hal) = (open_lodge(), joined("hal"))
    id = book(hal, otter)
    (before, seen) = (row_of(manager, id), seen_sale(manager, id))
    changing = Server.desk.change_seller(seen, "direct")
    for guest in [hal, joined("bo")] {
      expect guest.send(changing) fails e and e.kind is :forbidden
    }

    expect anonymous().send(changing) fails e and e.kind is :signed_out
    for choice in ["made-up", "Heron Travel", "unlisted", ""] {
      expect manager.send(Server.desk.change_seller(seen, choice)) fails e
        and e.message == "That agent isn't on the list."
    }

    expect row_of(manager, id) == before
    manager.send(Server.desk.remove(seen_booking(manager, id)))
    expect manager.send(changing) fails e and e.message == "That trip has been removed."
    expect desk.rows_at(manager, :upcoming).is_empty()
  })
}

const has_arrived = "That guest has arrived, so their trip can't be moved to another seller."

test "after arrival, a trip isn't moved, but a name that isn't listed can be given its agent"
    with scenarios {
  play(() => {
    (Lodge { manager, otter, heron, tapir }, ann) = (open_lodge(), joined("ann"))
    is_reviewed = each(false, true)
    for (from, to, is_allowed) in [
      (otter, heron, false),
      (otter, Seller.direct, false),
      (Seller.direct, otter, false),
      (Seller.unlisted("Oter Tours"), Seller.direct, false),
      (Seller.unlisted("otter tours"), heron, false),  // This already counts for Otter.
      (Seller.unlisted("otter tours"), otter, true),
      (Seller.unlisted("Oter Tours"), tapir, true),
      (otter, otter, true),
    ] {
      id = arrived_on(ann, manager, plan_for(rated(3, 3, 3, 3), from))
      if is_reviewed { ann.send(Server.trips.review(id, rated(1, 1, 1, 1))) }
      if is_allowed {
        give(manager, id, to)
      } else {
        expect give(manager, id, to) fails e and e.message == has_arrived
      }

      expect row_of(manager, id).seller == if is_allowed { to } else { from }
    }

    manager.send(Server.outreach.add_guest("Bo", "bo@example.com", march(9)))
    unsold = copy desk.rows_at(manager, :upcoming)[0].booking.id
    arrive(manager, unsold)
    expect give(manager, unsold, otter) fails e and e.message == has_arrived
  })
}

test "a new date, or an agent's new name, doesn't stop a manager's choice" with scenarios {
  play(() => {
    (Lodge { manager, otter, heron, .. }, ann) = (open_lodge(), joined("ann"))
    plan = plan_for(rated(3, 3, 3, 3), otter)
    id = ann.send(Server.plans.start(plan))
    seen = seen_sale(manager, id)
    later = plan_for(rated(5, 5, 5, 5), otter, day: 20)
    _ = ann.send(Server.plans.revise(id, Edit.of(plan, later)))
    _ = manager.send(Server.agents.rename(otter.group_id(), Edit.of("Otter Tours", "Otters")))
    manager.send(Server.desk.change_seller(seen, heron.group_id()))
    expect plans.own_plan(ann) == Plan { ..later, seller: heron }
  })
}

test "when two managers and the guest choose at once, just one of their choices is saved"
    with scenarios {
  play(() => {
    Lodge { manager, otter, heron, tapir } = open_lodge()
    (hal, (mia, _), plan) =
      (joined("hal"), invited("mia", :manager), plan_for(rated(3, 3, 3, 3), otter))
    id = hal.send(Server.plans.start(plan))
    seen = seen_sale(manager, id)
    racing = [
      manager.new_call(Server.desk.change_seller(seen, heron.group_id())),
      mia.new_call(Server.desk.change_seller(seen, tapir.group_id())),
      hal.new_call(Server.plans.revise(id, Edit.of(plan, Plan { ..plan, seller: :direct }))),
    ]

    replies = simulate(only: [], () => tasks.map(racing, call => call.send()))
    expect replies.count(reply => reply.body.contains("changed_elsewhere")) == 2
    winner = replies.find_where(reply => reply.status() == 200) else panic("none was saved")
    expect row_of(manager, id).seller == [heron, tapir, Seller.direct][winner]
  })
}

test "when a change races the arrival, the trip moves only if the manager was told so"
    with scenarios {
  play(() => {
    (Lodge { manager, otter, heron, .. }, (mia, _)) = (open_lodge(), invited("mia", :manager))
    id = book(joined("hal"), otter)
    racing = [
      manager.new_call(Server.desk.change_seller(seen_sale(manager, id), heron.group_id())),
      mia.new_call(Server.desk.mark_arrived(seen_booking(mia, id))),
    ]

    statuses = simulate(only: [], () => tasks.map(racing, call => call.send().status()))
    expect statuses[0] is 200 | 400 and statuses[1] == 200
    expect row_of(manager, id).seller == if statuses[0] == 200 { heron } else { otter }
  })
}

// ## On the Guests screen

fn start_choosing(office: BrowserTab, guest: Str) {
  office.click("More for {guest}")
  office.click("Change who sold it")
}

fn save_choice(office: BrowserTab, seller: Str) {
  office.type(css("dialog select"), seller)
  office.click("Save")
}

test "the desk moves Ann's trip, and nothing else changes but whom it counts for"
    with scenarios, test_tabs {
  play(() => {
    (Lodge { manager, otter, heron, .. }, ann) = (open_lodge(), joined("ann"))
    var expected = rated(0, 0, 5, 0)
    expected.food.note = "Piranha"
    id = ann.send(Server.plans.start(plan_for(expected, otter)))
    (office, since) = (manager.open_tab("/guests"), checkpoint())
    start_choosing(office, "ann")
    expect office.has_text(css("dialog"), "It now says Otter Tours.")
    expect office.texts(css("dialog option"))
      == ["Choose a seller", "Direct bookings", "Heron Travel", "Otter Tours", "Tapir Trips"]
    office.click("Save")
    expect office.count(css(".field-error")) == 1 and row_of(manager, id).seller == otter

    save_choice(office, "Heron Travel")
    expect office.texts(css(".sold-by")) == ["Heron Travel"] and office.count(css("dialog")) == 0
    expect ann.open_tab("/").value("Your agent") == heron.group_id()
    expect plans.own_plan(ann) == plan_for(expected, heron)
    wait(30s)
    expect since.outgoing_calls("MAIL ann@example.com").is_empty()

    arrive(manager, id)
    ann.send(Server.trips.review(id, rated(0, 0, 3, 0)))
    office.visit("/gaps")
    expect office.texts(css("td strong")) == ["Heron Travel"]
    office.visit("/agents/{heron.group_id()}")
    expect office.texts(css("[data-subject=food] td"))[..4] == ["5.0", "3.0", "−2.0", "1"]
    expect manager.get("/reviews.csv").body
      .contains(`"ann","2027-03-01","Heron Travel","Food","5","3","-2","Piranha",""`)
    office.visit("/agents/{otter.group_id()}")
    expect office.has_text(css("main"), "no reviews")
  })
}

test "changing one typed name leaves the other trips that have it" with scenarios, test_tabs {
  play(() => {
    Lodge { manager, .. } = open_lodge()
    _ = book(joined("bo"), :unlisted("Oter Tours"))
    cys = book(joined("cy"), :unlisted("Oter Tours"))
    (office, before) = (manager.open_tab("/guests"), row_of(manager, cys))
    start_choosing(office, "bo")
    save_choice(office, "Direct bookings")
    expect office.texts(css(".sold-by")) == ["Direct bookings", "Oter Tours (not listed)"]
    expect row_of(manager, cys) == before
    office.click("Agents")
    expect office.texts(css(".typed-name")) == ["“Oter Tours”"] and office.is_visible("1 trip")
  })
}

test "a manager who's overtaken while choosing is told, whether or not their page has heard"
    with scenarios, test_tabs {
  play(() => {
    (Lodge { manager, otter, heron, .. }, (mia, _)) = (open_lodge(), invited("mia", :manager))
    id = book(joined("hal"), otter)

    // With the search, the change takes Hal's row off the table.
    (address, has_heard) = (each("/guests", "/guests?search=otter"), each(false, true))
    office = mia.open_tab(address)
    start_choosing(office, "hal")
    if has_heard {
      give(manager, id, heron)
      wait(15s)
      save_choice(office, "Direct bookings")
    } else {
      office.set_network(:late_request(5s))
      save_choice(office, "Direct bookings")
      give(manager, id, heron)
      office.set_network(:ok)
      wait(15s)
    }

    expect office.has_text(css("dialog .form-error"), "changed")
    expect row_of(manager, id).seller == heron

    expect office.has_text(css("dialog"), "It now says Heron Travel.")
    office.click("Save")
    expect office.count(css("dialog")) == 0 and row_of(manager, id).seller == Seller.direct
  })
}

test "a manager is told if the guest arrives or cancels while they're choosing"
    with scenarios, test_tabs {
  play(() => {
    (Lodge { manager, otter, .. }, hal) = (open_lodge(), joined("hal"))
    (id, office, does_come) = (book(hal, otter), manager.open_tab("/guests"), each(false, true))
    start_choosing(office, "hal")
    if does_come { arrive(manager, id) } else { hal.send(Server.plans.cancel(id)) }
    wait(15s)
    save_choice(office, "Heron Travel")
    expect office.is_visible(if does_come { has_arrived } else { "That trip has been removed." })
  })
}

test "if Flo arrives while her dialog is open, it says that the choice is final, and offers only agents"
    with scenarios, test_tabs {
  play(() => {
    Lodge { manager, heron, .. } = open_lodge()
    (id, office) = (book(joined("flo"), :unlisted("Web")), manager.open_tab("/guests"))
    start_choosing(office, "flo")
    office.type(css("dialog select"), "Direct bookings")
    arrive(manager, id)
    wait(15s)
    expect office.texts(css("dialog .muted")) == [
      "This guest has arrived, so you can only say which listed agent they meant. This can't be undone.",
    ]

    expect office.texts(css("dialog option"))
      == ["Choose a seller", "Heron Travel", "Otter Tours", "Tapir Trips"]
    office.click("Save")
    expect office.count(css(".field-error")) == 1
    save_choice(office, "Heron Travel")
    expect row_of(manager, id).seller == heron
  })
}

// What someone else does to Hal's trip, while a manager has its dialog open.
type Meanwhile = give_to_heron | give_to_tapir | rename_heron | arrive | review
type Meanwhiles = List<Meanwhile> where it.size <= 4

// Hal's row is on the table at first. Any change takes it off, unless the table is `whole`.
table Listing | address: Str {
  whole       | "/guests"
  searched    | "/guests?search=otter"
  paged       | "/guests?sort=-sold_by&page_size=1"
}

fn check_dialog_follows(listing: Listing, steps: [Meanwhile]) {
  (Lodge { manager, otter, heron, tapir }, hal) = (open_lodge(), joined("hal"))
  (id, _) = (book(hal, otter), book(joined("ivy"), :unlisted("Ibis")))
  office = invited("mia", :manager).0.open_tab(listing.address)
  start_choosing(office, "hal")

  var stage = Stage.upcoming, herons_name: AgentName = "Heron Travel"
  for step in steps {
    match (step, stage) {
      (:give_to_heron, :upcoming) => give(manager, id, heron)
      (:give_to_tapir, :upcoming) => give(manager, id, tapir)
      (:rename_heron, _) => {
        longer = AgentName.of("{herons_name} Ltd") else never
        herons_name =
          manager.send(Server.agents.rename(heron.group_id(), Edit.of(herons_name, longer)))
      }
      (:arrive, :upcoming) => {
        arrive(manager, id)
        stage = :arrived
      }
      (:review, :arrived) => {
        hal.send(Server.trips.review(id, rated(3, 3, 3, 3)))
        stage = :reviewed
      }
      else => continue
    }

    wait(5s)
    is_coming = stage is :upcoming
    expect office.has_text(css("dialog"), "It now says {row_of(manager, id).sold_by}.")
    expect office.has_text(css("dialog"), "can change this until they arrive") == is_coming
    expect office.has_text(css("dialog"), "their trip can't be moved") != is_coming
    expect office.texts(css("dialog option")).has("Direct bookings") == is_coming
  }

  if stage is not :upcoming { return }
  was = row_of(manager, id).seller
  save_choice(office, "Direct bookings")
  if was != otter {
    expect row_of(manager, id).seller == was
    office.click("Save")
  }

  expect row_of(manager, id).seller == Seller.direct
}

test "the dialog follows its trip, whatever the table shows and whatever happens meanwhile" (
  listing: Listing,
  steps: Meanwhiles,
) with scenarios, test_tabs {
  set_time_limit(5m)
  play(() => check_dialog_follows(listing, steps))
}

test "the dialog follows a new seller or an arrival, on each kind of table"
    with scenarios, test_tabs {
  play(() => check_dialog_follows(each(Listing.all), [
    each(Meanwhile.give_to_heron, Meanwhile.arrive),
  ]))
}

test "a change from before the dialog opened doesn't stop a save, even if its own reply is slow"
    with scenarios, test_tabs {
  play(() => {
    Lodge { manager, otter, heron, .. } = open_lodge()
    (id, office) = (book(joined("hal"), otter), manager.open_tab("/guests"))
    start_choosing(office, "hal")
    office.click("Cancel")
    give(manager, id, heron)
    wait(15s)
    if each(false, true) {
      office.set_network(:late_reply(1s), only: "/_calls/desk/find_row")
    }

    start_choosing(office, "hal")
    expect office.has_text(css("dialog"), "It now says Heron Travel.")
    save_choice(office, "Direct bookings")
    wait(5s)
    expect row_of(manager, id).seller == Seller.direct
  })
}

test "after arrival, only a name that isn't listed offers a change, and only to an agent"
    with scenarios, test_tabs {
  play(() => {
    (Lodge { manager, otter, .. }, stage) = (open_lodge(), each(Stage.arrived, Stage.reviewed))
    for (name, seller) in [
      ("ann", otter),
      ("bo", Seller.unlisted("Oter Tours")),
      ("cy", Seller.unlisted("otter tours")),
    ] {
      guest = joined(name)
      id = arrived_on(guest, manager, plan_for(rated(3, 3, 3, 3), seller))
      if stage is :reviewed { guest.send(Server.trips.review(id, rated(1, 1, 1, 1))) }
    }

    office = manager.open_tab("/guests?stage={stage.name}")
    expect not office.is_visible("More for ann") and not office.is_visible("More for cy")
    start_choosing(office, "bo")
    expect office.texts(css("dialog option"))
      == ["Choose a seller", "Heron Travel", "Otter Tours", "Tapir Trips"]
    save_choice(office, "Tapir Trips")
    expect office.texts(css(".sold-by")) == ["Otter Tours", "Tapir Trips", "Otter Tours"]
    expect not office.is_visible("More for bo")
  })
}

// ## On the guest's form

test "a guest can change the manager's choice" with scenarios, test_tabs {
  play(() => {
    (Lodge { manager, otter, heron, .. }, flo) = (open_lodge(), joined("flo"))
    give(manager, book(flo, otter), heron)
    tab = flo.open_tab("/")
    tab.click("I booked with the lodge")
    tab.click("Save my expectations")
    expect manager.open_tab("/guests").texts(css(".sold-by")) == ["Direct bookings"]
  })
}

// When the manager's change reaches a guest whose form is open.
type Timing = before_rating | after_rating | while_saving

test "a form that was already open doesn't put the old seller back, or lose a rating"
    with scenarios, test_tabs {
  play(() => {
    (Lodge { manager, otter, heron, tapir }, gus) = (open_lodge(), joined("gus"))
    (from, to) = each(
      (copy otter, copy heron),
      (copy otter, copy tapir),
      (copy otter, Seller.direct),
      (Seller.unlisted("Oter Tours"), copy heron),
    )

    (id, timing) = (book(gus, from), each(Timing.all))
    tab = gus.open_tab("/")
    if timing is :before_rating {
      give(manager, id, to)
      wait(15s)
    }

    tab.click("Food: 5, Superb")
    if timing is :after_rating {
      give(manager, id, to)
      wait(15s)
    }

    if timing is :while_saving { tab.set_network(:late_request(5s)) }
    tab.click("Save my expectations")
    if timing is :while_saving {
      give(manager, id, to)
      tab.set_network(:ok)
      wait(15s)
    }

    if timing is not :before_rating {
      expect plans.own_plan(gus) == plan_for(rated(3, 3, 3, 3), to)
      expect tab.has_text(css("main form"), "changed") and tab.is_checked("Food: 5, Superb")
      tab.click("Save my expectations")
    }

    expect plans.own_plan(gus) == plan_for(rated(3, 3, 5, 3), to)
  })
}

test "a guest who was choosing another seller too is asked before theirs is saved"
    with scenarios, test_tabs {
  play(() => {
    (Lodge { manager, otter, heron, .. }, gus) = (open_lodge(), joined("gus"))
    (id, tab) = (book(gus, otter), gus.open_tab("/"))
    tab.click("I booked with the lodge")
    give(manager, id, heron)
    wait(15s)
    tab.click("Save my expectations")
    expect row_of(manager, id).seller == heron
    expect tab.has_text(css("main form"), "This changed while you were editing.")

    keeps_own = each(false, true)
    tab.click(if keeps_own { "Keep mine" } else { "Use theirs" })
    tab.click("Save my expectations")
    expect row_of(manager, id).seller == if keeps_own { Seller.direct } else { heron }
  })
}
