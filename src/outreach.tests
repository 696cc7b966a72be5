import test_tabs { css }
import server/scenarios { Checkpoint, anonymous, checkpoint, last_as_reply, wait }
import ./account { joined, mailed_code, signed_in }
import ./change_seller { Lodge, open_lodge }
import ./desk { arrive, arrived_on, rows_at }
import ./main { play }
import ./people { id_of }
import ./plans { march, own_plan, plan_for, rated }
import ./report
import ./trips
import ./reset

// Waits for the queue, and returns how many mails Ann has had, and the last one's text.
fn mail_to_ann(since: Checkpoint) -> (Int, Text) {
  wait(30s)
  sent = since.outgoing_calls("MAIL ann@example.com")
  (sent.size, if sent.is_empty() { "" } else { last_as_reply(sent).body })
}

test "a manager adds a guest, who follows the mail and gives their expectations"
    with scenarios, test_tabs {
  play(() => {
    (office, since) = (signed_in("admin").open_tab("/guests"), checkpoint())
    office.click("Add a guest")
    office.type("Name", "Ann")
    office.type("Email", "ann@example.com")
    office.type("Arrives on", "2027-02-01")
    office.click("Add and send email")
    expect office.is_visible("That day has already passed.")
    office.type("Arrives on", "2027-03-09")
    office.click("Add and send email")
    expect office.texts(css("td strong")) == ["Ann"] and office.is_visible("Not yet")

    anonymous().send(Server.reset.set_password(mailed_code("ann", since), "a-password"))
    tab = signed_in("ann").open_tab("/")
    for control in ["I booked with the lodge", "Food: 2, Fair", "Save my expectations"] {
      tab.click(control)
    }

    expect own_plan(signed_in("ann")) == plan_for(rated(0, 0, 2, 0), day: 9)
  })
}

test "a guest who's added with a seller finds it chosen, and one without has to say"
    with scenarios, test_tabs {
  play(() => {
    Lodge { manager, tapir, .. } = open_lodge()
    (office, since) = (manager.open_tab("/guests"), checkpoint())
    for name in ["di", "ed"] {
      office.click("Add a guest")
      expect office.texts(css("dialog option"))
        == ["Not known", "Direct bookings", "Heron Travel", "Otter Tours", "Tapir Trips"]
      office.type("Name", name)
      office.type("Email", "{name}@example.com")
      office.type("Arrives on", "2027-03-09")
      if name == "di" { office.type(css("dialog select"), "Tapir Trips") }
      office.click("Add and send email")
      anonymous().send(Server.reset.set_password(mailed_code(name, since), "a-password"))
    }

    expect rows_at(manager, :upcoming).map(row => row.sold_by) == ["Tapir Trips", ""]
    expect office.texts(css("td .status")) == ["Not yet", "Not yet"]
    expect office.has_text(css("tr", showing: "di@example.com"), "Tapir Trips")

    (di, ed) = (signed_in("di"), signed_in("ed"))
    (dis_tab, eds_tab) = (di.open_tab("/"), ed.open_tab("/"))
    expect dis_tab.value("Your agent") == tapir.group_id()
    for tab in [copy dis_tab, copy eds_tab] {
      tab.click("Food: 2, Fair")
      tab.click("Save my expectations")
    }

    expect own_plan(di) == plan_for(rated(0, 0, 2, 0), tapir)
    expect eds_tab.texts(css(".field-error")) == ["Say who sold you the trip."]
  })
}

test "a guest is added with direct bookings, but not with an agent who isn't listed"
    with scenarios {
  play(() => {
    (manager, since) = (signed_in("admin"), checkpoint())
    for choice in ["made-up", "unlisted", ""] {
      expect manager.send(
        Server.outreach.add_guest("Ann", "ann@example.com", march(9), choice)
      ) fails e and e.message == "That agent isn't on the list."
    }

    expect mail_to_ann(since).0 == 0
    manager.send(Server.outreach.add_guest("Ann", "ann@example.com", march(9), "direct"))
    expect rows_at(manager, :upcoming).map(row => row.sold_by) == ["Direct bookings"]
  })
}

test "a guest who arrives without expectations can review, but makes no gap" with scenarios {
  play(() => {
    (manager, ann) = (signed_in("admin"), joined("ann"))
    since = checkpoint()
    manager.send(Server.outreach.add_guest("Someone else", "ANN@example.com", march(9)))
    expect mail_to_ann(since).1.contains("tell us what you expect")
    booking = copy rows_at(manager, :upcoming)[0].booking
    expect booking.name == "ann"

    arrive(manager, booking.id)
    expect rows_at(manager, :arrived)[0].mailed_on is none
    ann.send(Server.trips.review(booking.id, rated(1, 1, 1, 1)))
    overview = manager.send(Server.report.overview(:ever))
    expect overview.review_count == 1 and overview.subjects.all(it => it.everyone.pairs == 0)
  })
}

test "a manager, or a guest who's already coming, isn't added" with scenarios {
  play(() => {
    manager = signed_in("admin")
    adding = Server.outreach.add_guest("Ann", "ann@example.com", march(9))
    expect joined("bo").send(adding) fails e and e.kind is :forbidden
    manager.send(adding)
    expect manager.send(adding) fails e and e.message == "That guest already has a trip coming up."
    expect manager.send(Server.outreach.add_guest("Me", "admin@example.com", march(9))) fails e
      and e.message.contains("Managers don't rate the lodge")
  })
}

test "a guest is reminded at most once a day, and not once they've answered"
    with scenarios, test_tabs {
  play(() => {
    (manager, ann) = (signed_in("admin"), joined("ann"))
    id = arrived_on(ann, manager, plan_for(rated(3, 3, 3, 3)))
    (tab, since) = (manager.open_tab("/guests?stage=arrived"), checkpoint())
    tab.click("Remind ann")
    expect tab.is_visible("Emailed today") and not tab.is_visible("Remind ann")
    expect manager.send(Server.outreach.remind(id)) fails e and e.message.contains("emailed today")
    (count, text) = mail_to_ann(since)
    expect count == 1 and text.contains("https://app.example/?trip={id}")
    tab.close()

    wait(24h)
    signed_in("admin").send(Server.outreach.remind(id))
    expect mail_to_ann(since).0 == 2
    signed_in("ann").send(Server.trips.review(id, rated(3, 3, 3, 3)))
    expect signed_in("admin").send(Server.outreach.remind(id)) fails e
      and e.message == "That guest has already answered."
  })
}

test "a reminder replaces an invitation that has expired" with scenarios {
  play(() => {
    signed_in("admin").send(Server.outreach.add_guest("Ann", "ann@example.com", march(30)))
    wait(8 * 24h)
    (manager, since) = (signed_in("admin"), checkpoint())
    manager.send(Server.outreach.remind(rows_at(manager, :upcoming)[0].booking.id))
    anonymous().send(Server.reset.set_password(mailed_code("ann", since), "a-password"))
  })
}

test "a withdrawn invitation takes its trip with it, unless the guest has arrived" with scenarios {
  play(() => {
    manager = signed_in("admin")
    for name in ["ann", "bo"] {
      manager.send(Server.outreach.add_guest(name, "{name}@example.com", march(1)))
    }

    manager.send(Server.people.withdraw(id_of(manager, "ann")))
    coming = rows_at(manager, :upcoming)
    expect coming.map(row => row.booking.name) == ["bo"]
    arrive(manager, coming[0].booking.id)
    expect manager.send(Server.people.withdraw(id_of(manager, "bo"))) fails e
      and e.message.contains("has stayed at the lodge")
  })
}
