// The link in a reminder, `/?trip=ID`, which may be opened where someone else is signed in.
import calls { Edit }
import test_tabs { BrowserTab, css }
import server/scenarios { TestClient, anonymous, checkpoint, consistently, last_as_reply, wait }
import ../share/stages { Stage }
import ./account { UserName, joined, sign_in_by_form, signed_in }
import ./change_seller { Lodge, open_lodge }
import ./desk { arrive, arrived_on }
import ./main { play }
import ./outreach
import ./people { invited }
import ./plans { plan_for, rated }
import ./reset
import ./seller_report
import ./trips

const not_anns = "This trip isn't in ann's account"

fn has_form(tab: BrowserTab) -> Bool { tab.count(css("main form")) > 0 }

fn is_in_sight(tab: BrowserTab, text: Str) -> Bool {
  box = tab.bounding_box(css("main *", text: text))
  box.y >= 0.0 and box.y + box.height <= 700.0 and box.x + box.width <= 390.0
}

test "Bo's reminder, on Ann's phone, leads to his own review and leaves hers alone"
    with scenarios, test_tabs {
  set_time_limit(120s)
  play(() => {
    (Lodge { manager, otter, .. }, ann) = (open_lodge(), joined("ann"))
    anns = arrived_on(ann, manager, plan_for(rated(0, 0, 5, 0), otter))
    bos = arrived_on(joined("bo"), manager, plan_for(rated(0, 0, 2, 0)))
    since = checkpoint()
    manager.send(Server.outreach.remind(bos))
    wait(30s)
    expect last_as_reply(since.outgoing_calls("MAIL bo@example.com")).body.contains("/?trip={bos}")

    phone = ann.open_tab("/?trip={bos}")
    phone.resize(390, 700)
    expect not has_form(phone) and is_in_sight(phone, not_anns)
    phone.click("Sign in as someone else")
    sign_in_by_form(phone, "bo", "a-password")
    expect phone.address() == "/?trip={bos}" and is_in_sight(phone, "Answering as bo")
    for control in ["Food: 2, Fair", "Send my review", "Send"] { phone.click(control) }

    office = manager.open_tab("/agents/direct")
    expect office.texts(css("[data-subject=food] td"))[..4] == ["2.0", "2.0", "0.0", "1"]
    expect not manager.send(Server.seller_report.read(otter.group_id(), :ever, 0)).has_reviews
    signed_in("ann").send(Server.trips.review(anns, rated(0, 0, 5, 0)))
  })
}

// Adds a trip at this stage, whose every note is "About" and its id. One that awaits its review has
// an unsent draft of that on the guest's device.
fn marked_trip(guest: TestClient, manager: TestClient, stage: Stage) -> Text {
  plan = plan_for(rated(3, 3, 3, 3))
  id = guest.send(Server.plans.start(plan))
  var marked = copy plan
  marked.expected.food.note = "About {id}"
  _ = guest.send(Server.plans.revise(id, Edit.of(plan, marked)))
  if stage is not :upcoming { arrive(manager, id) }
  if stage is :reviewed { guest.send(Server.trips.review(id, marked.expected)) }
  if stage is :arrived {
    tab = guest.open_tab("/?trip={id}")
    tab.type("Food: note", "About {id}")
    wait(5s)
    tab.close()
  }

  id
}

fn answers_shown(tab: BrowserTab, trip_ids: [Text]) -> List<Text> {
  trip_ids.filter(id => tab.screen().contains("About {id}"))
}

test "whatever trips an account has, a link shows and saves answers for its own trip alone"
    with scenarios, test_tabs {
  set_time_limit(5m)
  play(() => {
    (manager, (ann, ann_id), bo) = (signed_in("admin"), invited("ann"), joined("bo"))
    removed = marked_trip(ann, manager, :upcoming)
    ann.send(Server.plans.cancel(removed))
    stages: List<Stage> =
      each([], [:upcoming], [:arrived], [:reviewed], [:reviewed, :arrived, :arrived, :upcoming])
    anns = stages.map(stage => marked_trip(ann, manager, stage))
    bos = Stage.all.reversed().map(stage => marked_trip(bo, manager, stage))
    if each(false, true) { manager.send(Server.people.set_role(ann_id, :manager)) }
    (account, all) = (signed_in("ann"), anns + bos + [copy removed])

    var refusals = Set<Text>()
    for id in bos + [removed, "made-up"] {
      tab = account.open_tab("/?trip={id}")
      expect tab.is_visible(not_anns) and not has_form(tab) and answers_shown(tab, all).is_empty()
      refusals.add(tab.texts(css("main"))[0])
      tab.close()
    }

    expect refusals.size == 1

    for index, id in anns {
      (before, tab) = (account.send(Server.trips.mine()), account.open_tab("/?trip={id}"))
      expect answers_shown(tab, all) == [copy id]
      if stages[index] is :reviewed { continue }
      expect tab.is_visible("Answering as ann")
      tab.click("Food: 1, Poor")
      saving: [Str] = if stages[index] is :upcoming {
        ["Save my expectations"]
      } else {
        ["Send my review", "Send"]
      }

      for control in saving { tab.click(control) }
      changed = account.send(Server.trips.mine()).filter(trip => not before.has(trip))
      expect changed.map(trip => trip.id) == [copy id]
    }
  })
}

test "a link that isn't Ann's leads to her own trips, and her unsent review waits there"
    with scenarios, test_tabs {
  play(() => {
    (manager, ann) = (signed_in("admin"), joined("ann"))
    (anns, bos) =
      (marked_trip(ann, manager, :arrived), marked_trip(joined("bo"), manager, :upcoming))
    tab = ann.open_tab("/?trip={bos}")
    expect not tab.has_text(css("main"), "bo")
    tab.click("Go to your own trips")
    expect tab.address() == "/" and tab.value("Food: note") == "About {anns}"
    tab.type("Food: note", "About {anns}, and more")
    tab.back()
    expect tab.is_visible(not_anns) and answers_shown(tab, [anns]).is_empty()
  })
}

test "a review that another device overtook can still be read at its own link"
    with scenarios, test_tabs {
  play(() => {
    ann = joined("ann")
    id = marked_trip(ann, signed_in("admin"), :arrived)
    ann.send(Server.trips.review(id, rated(1, 1, 1, 1)))
    expect ann.open_tab("/?trip={id}").screen().contains("You typed this earlier")
  })
}

test "a guest who cancels at their trip's link gets a form for a new trip"
    with scenarios, test_tabs {
  play(() => {
    (manager, ann) = (signed_in("admin"), joined("ann"))
    if each(false, true) { _ = arrived_on(ann, manager, plan_for(rated(3, 3, 3, 3))) }
    tab = ann.open_tab("/?trip={marked_trip(ann, manager, :upcoming)}")
    tab.click("I'm no longer coming")
    tab.set_network(each(:ok, :late_reply(1s), :lost_reply(1)))
    tab.click("Remove trip")
    expect consistently(5s, () => not tab.is_visible(not_anns))
    expect tab.is_visible("Answering as ann") and tab.value("Food: note") == ""

    tab.type("When do you arrive?", "2027-09-01")
    for control in ["I booked with the lodge", "Food: 2, Fair", "Save my expectations"] {
      tab.click(control)
    }

    expect tab.address() == "/" and tab.is_visible("I'm no longer coming")
    tab.back()
    expect tab.is_visible(not_anns)
  })
}

test "a trip that the desk removes isn't replaced by another at its link"
    with scenarios, test_tabs {
  play(() => {
    (manager, ann) = (signed_in("admin"), joined("ann"))
    _ = arrived_on(ann, manager, plan_for(rated(3, 3, 3, 3)))
    id = marked_trip(ann, manager, :upcoming)
    tab = ann.open_tab("/?trip={id}")
    manager.send(Server.desk.remove(desk.seen_booking(manager, id)))
    wait(15s)
    expect tab.is_visible(not_anns) and not has_form(tab)
  })
}

test "every form has its guest's name in sight on a phone, however long it is"
    with scenarios, test_tabs {
  set_time_limit(120s)
  play(() => {
    (manager, name) = (signed_in("admin"), UserName.of("W".repeat(100)) else never)
    since = checkpoint()
    manager.send(Server.outreach.add_guest(name, "ann@example.com", plans.march(1)))
    anonymous().send(Server.reset.set_password(account.mailed_code("ann", since), "a-password"))
    phone = signed_in("ann").open_tab("/")
    phone.resize(390, 700)
    expect is_in_sight(phone, "Answering as {name}")
    arrive(manager, desk.rows_at(manager, :upcoming)[0].booking.id)
    for (address, words) in [
      ("/", "Answering as {name}"),
      ("/new-trip", "Answering as {name}"),
      ("/?trip=made-up", "This trip isn't in {name}'s account"),
    ] {
      phone.visit(address)
      expect is_in_sight(phone, words) and not phone.overflows_horizontally(css("html"))
    }
  })
}
