// Rule 4 on a page that was opened before the arrival, and so already has the expectations.
import calls { Edit }
import test_server
import test_tabs { BrowserTab, TabStorageArea, css }
import server/scenarios {
  TestClient, anonymous, as_user, becomes_true, consistently, kill, start, wait,
}
import ./account { joined, sign_in_by_form, signed_in }
import ./desk { arrive }
import ./main { play }
import ./people
import ./plans { own_plan, plan_for, rated }
import ./outreach
import ./trips

// Ann has saved the note "Piranha", and has added to it without saving.
data Editing { ann: TestClient, tab: BrowserTab, trip_id: Text }

fn start_editing() -> Editing {
  ann = joined("ann")
  trip_id = ann.send(Server.plans.start(plan_for(rated(3, 3, 3, 3))))
  tab = ann.open_tab("/")
  tab.type("Food: note", "Piranha")
  tab.click("Save my expectations")
  tab.click("Dismiss")
  tab.type("Food: note", "Piranha and more")
  Editing { ann, tab, trip_id }
}

fn shows_note(tab: BrowserTab) -> Bool { tab.screen().contains("Piranha") }

// It's still sealed on the next screen, after Back and after a reload.
fn check_sealed(tab: BrowserTab) {
  expect becomes_true(60s, () => tab.has_text(css("main"), "Your expectations are sealed"))
  expect not shows_note(tab) and tab.count(css("input:checked")) == 0
  tab.click("Your account")
  expect not shows_note(tab)
  tab.back()
  expect not shows_note(tab)
  tab.reload()
  expect not shows_note(tab) and tab.count(css("input:checked")) == 0
}

test "an unsaved edit isn't quoted after the arrival, and the guest is told that it's lost"
    with scenarios, test_tabs {
  play(() => {
    Editing { tab, trip_id, .. } = start_editing()
    expect shows_note(tab)
    arrive(signed_in("admin"), trip_id)
    expect becomes_true(15s, () => tab.screen().contains("may not have been saved"))
    check_sealed(tab)
  })
}

test "nothing that's typed in the form is stored on the device" with scenarios, test_tabs {
  play(() => {
    Editing { tab, .. } = start_editing()
    wait(5s)
    tab.hide()
    for area in TabStorageArea.all {
      stored = tab.stored_keys(area).filter_map(key => tab.stored(area, key))
      expect not stored.any(text => text.contains("Piranha"))
    }
  })
}

type Return = back | link | tab_shown | reopened

test "an unsaved edit doesn't come back with a guest who was elsewhere at the arrival"
    with scenarios, test_tabs {
  play(() => {
    Editing { ann, tab, trip_id } = start_editing()
    way = each(Return.all)
    match way {
      :back | :link => tab.click("Your account")
      :tab_shown => tab.hide()
      :reopened => tab.close()
    }

    arrive(signed_in("admin"), trip_id)
    match way {
      :back => tab.back()
      :link => tab.click("Expected and Found")
      :tab_shown => tab.show()
      :reopened => return check_sealed(ann.open_tab("/"))
    }

    check_sealed(tab)
  })
}

test "a save that's late or lost at the arrival isn't quoted" with scenarios, test_tabs {
  play(() => {
    Editing { tab, trip_id, .. } = start_editing()
    tab.set_network(each(:late_request(5s), :lost_request(1), :lost_reply(1), :offline))
    tab.click("Save my expectations")
    arrive(signed_in("admin"), trip_id)
    wait(45s)
    tab.set_network(:ok)
    check_sealed(tab)
  })
}

test "a question about another device's edit goes at the arrival, or when offline"
    with scenarios, test_tabs {
  play(() => {
    Editing { ann, tab, trip_id } = start_editing()
    saved = own_plan(ann) else panic("she has a plan")
    var changed = copy saved
    changed.expected.food.note = "Piranha soup"
    changed.expected.rooms.note = "Piranha posters"
    _ = ann.send(Server.plans.revise(trip_id, Edit.of(saved, changed)))
    wait(5s)
    tab.click("Save my expectations")
    expect tab.screen().contains("Piranha soup")
    if each(false, true) {
      tab.set_network(:offline)
      expect not shows_note(tab)
    }

    arrive(signed_in("admin"), trip_id)
    tab.set_network(:ok)
    check_sealed(tab)
  })
}

test "a first form that's never saved isn't quoted either" with scenarios, test_tabs {
  play(() => {
    (tab, manager) = (joined("ann").open_tab("/"), signed_in("admin"))
    tab.type("Food: note", "Piranha")
    manager.send(Server.outreach.add_guest("Ann", "ann@example.com", plans.march(1)))
    expect becomes_true(15s, () => tab.is_visible("I'm no longer coming"))
    tab.type("Food: note", "Piranha")
    for control in ["I booked with the lodge", "Food: 2, Fair", "Save my expectations"] {
      tab.click(control)
    }

    arrive(manager, desk.rows_at(manager, :upcoming)[0].booking.id)
    check_sealed(tab)
  })
}

const covered = "Your answers are covered until you're back online."

fn shows_answers(tab: BrowserTab) -> Bool {
  shows_note(tab) or tab.is_visible(css(".scale :checked"))
}

test "a page that's offline at the arrival shows no expectations, even after Back"
    with scenarios, test_tabs {
  play(() => {
    Editing { tab, trip_id, .. } = start_editing()
    is_elsewhere = each(false, true)
    if is_elsewhere { tab.click("Your account") }
    tab.set_network(:offline)
    arrive(signed_in("admin"), trip_id)
    if is_elsewhere { tab.back() }
    expect consistently(45s, () => not shows_answers(tab))
    expect tab.is_visible(covered)
    tab.set_network(:ok)
    expect consistently(5s, () => not shows_answers(tab))
    check_sealed(tab)
  })
}

test "a page that can't reach the server covers the answers, and keeps what was typed"
    with scenarios, test_tabs {
  play(() => {
    Editing { ann, tab, .. } = start_editing()
    expect shows_answers(tab)
    kill()
    expect becomes_true(40s, () => tab.is_visible(covered))
    expect consistently(20s, () => not shows_answers(tab) and not tab.is_visible("Dismiss"))
    start([])
    expect becomes_true(60s, () => shows_answers(tab))
    tab.click("Save my expectations")
    expect own_plan(ann)?.expected.food.note == "Piranha and more"
  })
}

test "an outage that began on another screen covers the answers after Back"
    with scenarios, test_tabs {
  play(() => {
    Editing { tab, .. } = start_editing()
    tab.click("Your account")
    kill()
    expect becomes_true(40s, () => tab.screen().contains("couldn't be brought up to date"))
    expect not tab.is_visible("Dismiss")
    tab.back()
    expect consistently(20s, () => not shows_answers(tab)) and tab.is_visible(covered)
  })
}

// The browser thinks that it's online, as it does on a lodge's Wi-Fi when the satellite is down.
fn cut_line(tab: BrowserTab) {
  tab.set_network(:lost_request(test_server.every_time), only: "/_calls/", optional: true)
}

test "a tab that's opened again at the lodge shows no expectations while it calls the server"
    with scenarios, test_tabs {
  set_time_limit(120s)
  play(() => {
    Editing { tab, trip_id, .. } = start_editing()
    tab.hide()
    arrive(signed_in("admin"), trip_id)
    wait(72h)
    cut_line(tab)
    tab.show()
    expect consistently(20s, () => not shows_answers(tab))
    tab.set_network(:ok)
    check_sealed(tab)
  })
}

test "before the arrival, a tab that's opened again has what was typed, once the server answers"
    with scenarios, test_tabs {
  play(() => {
    Editing { ann, tab, .. } = start_editing()
    tab.hide()
    if each(false, true) {
      cut_line(tab)
      tab.show()
      wait(1m)
      tab.set_network(:ok)
      expect becomes_true(30s, () => shows_answers(tab))
    } else {
      tab.show()
    }

    expect tab.is_focused("Food: note")
    tab.click("Save my expectations")
    expect shows_answers(tab) and own_plan(ann)?.expected.food.note == "Piranha and more"
  })
}

// Ann changes her password on another device, which is then the only one that's signed in.
fn end_session(from: Str, to: Str) {
  signing_in = Server.account.sign_in("ann@example.com", from)
  laptop = as_user("laptop").with_login(anonymous().post_call(signing_in))
  laptop.send(Server.account.change_password(from, to))
}

test "signing in again shows no expectations until the server has said that there's been no arrival"
    with scenarios, test_tabs {
  set_time_limit(120s)
  play(() => {
    Editing { tab, trip_id, .. } = start_editing()
    end_session("a-password", "another-password")
    expect becomes_true(40s, () => tab.is_visible("Your session has ended."))
    has_arrived = each(true, false)
    if has_arrived { arrive(signed_in("admin"), trip_id) }
    wait(90s)

    every_time = test_server.every_time
    tab.set_network(
      each(:lost_request(every_time), :lost_reply(every_time)),
      only: "/_calls/trips/",
    )
    sign_in_by_form(tab, "ann", "another-password")
    expect not tab.is_visible("Your session has ended.")
    expect consistently(20s, () => not shows_answers(tab))
    tab.set_network(:ok)
    if has_arrived {
      expect consistently(10s, () => not shows_answers(tab))
      check_sealed(tab)
    } else {
      expect becomes_true(30s, () => shows_answers(tab))
      expect tab.value("Food: note") == "Piranha and more"
    }
  })
}

// Ann's next trip has been saved, but her page never heard so, and still has the form.
fn save_next_trip_unheard() -> Editing {
  ann = joined("ann")
  tab = ann.open_tab("/new-trip")
  tab.type("When do you arrive?", "2027-03-09")
  tab.type("Food: note", "Piranha")
  for control in ["I booked with the lodge", "Food: 2, Fair"] { tab.click(control) }
  tab.set_network(:lost_reply(test_server.every_time))
  tab.click("Save my expectations")
  wait(2m)
  tab.set_network(:ok)
  Editing { trip_id: ann.send(Server.trips.mine())[0].id, ann, tab }
}

test "the form for a next trip is emptied at the arrival" with scenarios, test_tabs {
  play(() => {
    Editing { tab, trip_id, .. } = save_next_trip_unheard()
    expect shows_answers(tab)
    arrive(signed_in("admin"), trip_id)
    expect becomes_true(15s, () => not shows_answers(tab))
    expect tab.value("Food: note") == ""
  })
}

type Step = switch_tab | change_screen | go_offline | lose_line | mend_line | pause

// What Ann's browser is doing.
data Session { tab: BrowserTab, is_hidden: Bool = false, is_cut_off: Bool = false }

fn Session.take_step(edit self, step: Step) {
  match step {
    :switch_tab => {
      if @is_hidden { @tab.show() } else { @tab.hide() }
      @is_hidden = not @is_hidden
    }
    :change_screen if @is_hidden => {}
    :change_screen if @tab.address() == "/account" => @tab.back()
    // A link would lead to the browser's own error page, which a test can't look at.
    :change_screen if @is_cut_off => {}
    :change_screen => @tab.click("Your account")
    :go_offline => @tab.set_network(:offline, optional: true)
    :lose_line => cut_line(@tab)
    :mend_line => @tab.set_network(:ok)
    :pause => wait(5s)
  }

  if step is :go_offline | :lose_line | :mend_line { @is_cut_off = step is not :mend_line }
}

fn Session.shows_answers(self) -> Bool { not @is_hidden and shows_answers(@tab) }

type Steps = List<Step> where it.size <= 6

test "after the arrival, answers that have left the screen never come back, and they all leave" (
  is_next_trip: Bool,
  before: Steps,
  after: Steps,
) with scenarios, test_tabs {
  set_time_limit(5m)
  play(() => {
    Editing { tab, trip_id, .. } = if is_next_trip {
      save_next_trip_unheard()
    } else {
      start_editing()
    }

    var session = Session { tab }
    for step in before { session.take_step(step) }
    arrive(signed_in("admin"), trip_id)

    var may_show = session.shows_answers()
    for step in after {
      session.take_step(step)
      expect may_show or not session.shows_answers()
      may_show = session.shows_answers()
    }

    wait(45s)
    if session.is_hidden { session.take_step(:switch_tab) }
    expect consistently(10s, () => not session.shows_answers())
  })
}

test "a link to the form for a next trip doesn't bring back what was typed before the arrival"
    with scenarios, test_tabs {
  play(() => {
    Editing { tab, trip_id, .. } = save_next_trip_unheard()
    tab.click("Expected and Found")
    arrive(signed_in("admin"), trip_id)
    wait(15s)
    if each(false, true) { tab.back() } else { tab.click("Add your next trip") }
    expect tab.address() == "/new-trip" and consistently(5s, () => not shows_answers(tab))
    expect tab.value("Food: note") == ""
  })
}

// Each way in which a page that has the form can miss an arrival.
type Absence =
  | hidden
  | offline
  | server_down
  | on_another_screen
  | signed_out
  | signed_out_while_hidden
  | signed_out_while_saving
  | signed_in_by_another_tab
  | disabled

fn Absence.begin(self, tab: BrowserTab, admin: TestClient) {
  match self {
    :hidden | :signed_out_while_hidden => tab.hide()
    :offline => tab.set_network(:offline)
    :server_down => kill()
    :on_another_screen => tab.click("Your account")
    :signed_out_while_saving => {
      tab.set_network(:late_request(1s))
      tab.click("Save my expectations")
    }
    :disabled => {
      for is_disabled in [true, false] {
        admin.send(Server.people.set_disabled(people.id_of(admin, "ann"), is_disabled))
      }
    }
    :signed_out | :signed_in_by_another_tab => {}
  }

  if @changes_password() { end_session("a-password", "another-password") }
  wait(45s)
}

fn Absence.changes_password(self) -> Bool {
  self is :signed_out | :signed_out_while_hidden | :signed_out_while_saving
    | :signed_in_by_another_tab
}

fn Absence.end(self, tab: BrowserTab, ann: TestClient) {
  match self {
    :hidden | :signed_out_while_hidden => tab.show()
    :on_another_screen => tab.back()
    :signed_in_by_another_tab =>
      return sign_in_by_form(ann.open_tab("/account"), "ann", "another-password")
    :disabled => sign_in_by_form(tab, "ann", "a-password")
    else => {}
  }

  if @changes_password() {
    expect becomes_true(40s, () => tab.is_visible("Your session has ended."))
    sign_in_by_form(tab, "ann", "another-password")
  }
}

test "however a page has been away, only the server's word uncovers its answers, as they were typed"
    with scenarios, test_tabs {
  set_time_limit(5m)
  play(() => {
    Editing { ann, tab, trip_id } = each(start_editing(), save_next_trip_unheard())
    (absence, has_arrived) = (each(Absence.all), each(true, false))
    (admin, typed) = (signed_in("admin"), tab.value("Food: note"))
    absence.begin(tab, admin)
    tab.set_network(:lost_reply(test_server.every_time), only: "/_calls/trips/", optional: true)
    if absence is :server_down { start([]) }
    if has_arrived { arrive(admin, trip_id) }
    absence.end(tab, ann)

    expect consistently(10s, () => not shows_answers(tab))
    tab.set_network(:ok)
    if has_arrived {
      expect consistently(20s, () => not shows_answers(tab))
    } else {
      expect becomes_true(60s, () => tab.is_visible("Food: note"))

      // After Back, Stet doesn't fill in a form again if its save may have worked.
      is_emptied = absence is :on_another_screen and tab.address() == "/new-trip"
      expect tab.value("Food: note") == if is_emptied { "" } else { typed }
    }
  })
}
