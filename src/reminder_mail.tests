// In these the mail relay is down at first, so that a reminder has to wait.
import calls { Edit }
import server/scenarios { Checkpoint, TestClient, checkpoint, set_peer, wait }
import ./account { joined, signed_in }
import ./desk { arrive, arrived_on }
import ./main { play }
import ./outreach
import ./people { id_of }
import ./plans { Plan, march, own_plan, plan_for, rated }
import ./trips

// Ann has been added from a booking, and hasn't had the mail that asks for her expectations.
data Waiting { ann: TestClient, manager: TestClient, trip_id: Text, since: Checkpoint }

fn start_waiting() -> Waiting {
  (ann, manager) = (joined("ann"), signed_in("admin"))
  set_peer("smtp", :down)
  since = checkpoint()
  manager.send(Server.outreach.add_guest("Ann", "ann@example.com", march(9)))
  wait(5s)
  Waiting { trip_id: ann.send(Server.trips.mine())[0].id, ann, manager, since }
}

fn Waiting.give_expectations(self) {
  blank = own_plan(@ann) else panic("she has a trip")
  _ = @ann.send(Server.plans.revise(@trip_id, Edit.of(blank, plan_for(rated(3, 3, 3, 3)))))
}

// Mends the relay, and returns what each mail to Ann asks for.
fn Waiting.delivered(self) -> List<Text> {
  set_peer("smtp", :ok)
  wait(30m)
  @since.outgoing_calls("MAIL ann@example.com").map(sent => {
    if sent.contains("what you expect") { "expectations" } else { "review" }
  })
}

test "a reminder that's still wanted is sent once the relay is back" with scenarios {
  play(() => { expect start_waiting().delivered() == ["expectations"] })
}

test "a waiting reminder is dropped if the guest answers or cancels" with scenarios {
  play(() => {
    waiting = start_waiting()
    each(waiting.give_expectations(), waiting.ann.send(Server.plans.cancel(waiting.trip_id)))
    expect waiting.delivered().is_empty()
  })
}

test "a waiting reminder is dropped if the guest's account is disabled" with scenarios {
  play(() => {
    waiting = start_waiting()
    waiting.manager.send(Server.people.set_disabled(id_of(waiting.manager, "ann"), true))
    expect waiting.delivered().is_empty()
  })
}

test "a waiting reminder doesn't turn into a call for a review at the arrival" with scenarios {
  play(() => {
    waiting = start_waiting()
    if each(true, false) { waiting.give_expectations() }
    arrive(waiting.manager, waiting.trip_id)
    expect waiting.delivered().is_empty()
  })
}

test "a call for a review replaces a waiting reminder, and is dropped if it's answered"
    with scenarios {
  play(() => {
    waiting = start_waiting()
    arrive(waiting.manager, waiting.trip_id)
    waiting.manager.send(Server.outreach.remind(waiting.trip_id))
    if each(false, true) {
      waiting.ann.send(Server.trips.review(waiting.trip_id, rated(3, 3, 3, 3)))
      expect waiting.delivered().is_empty()
    } else {
      expect waiting.delivered() == ["review"]
    }
  })
}
