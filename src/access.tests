import calls { Edit }
import server/access_test { Customer }
import server/request_search
import server/scenarios { anonymous, as_user }
import server/two_worlds
import ../share/answers { Subject }
import ./account { joined, signed_in }
import ./desk { arrive, arrived_on }
import ./main { play }
import ./people { invited }
import ./plans { plan_for, rated }
import ./agents
import ./trips
import ./unlisted
import ./seller_report
import ./subject_report

// This fails if a user can see or change what's another's, or use what's only for staff. It finds
// each export by itself, and the list says what's meant to be shared.
test "each route keeps users apart" with scenarios {
  set_time_limit(5m)
  access_test.run(play, set_up_users, [
    :shared("/_calls/account/join"),
    :shared("/_calls/reset/*"),
    :shared_reply("/_calls/plans/agent_choices"),
  ])
}

// The test above lets a `:shared` route send anything. This one plays a scene twice, changing only
// a secret, and fails if any route then sends an outsider something different.
test "only a manager can tell what a guest's email address is" with scenarios {
  set_time_limit(5m)
  two_worlds.run(play, worlds => {
    (admin, (bo, _)) = (signed_in("admin"), invited("bo"))
    _ = worlds.secretly_either(
      owner: admin,
      outsiders: [bo, anonymous()],
      () => admin.post_call(Server.people.invite("Ann", "ann@example.com", :guest)),
      () => admin.post_call(Server.people.invite("Ann", "amy@example.com", :guest)),
    )

    _ = bo.send(Server.plans.start(plan_for(rated(3, 3, 3, 3))))
    _ = bo.post_call(Server.unlisted.assign("Ibis", none))
  })
}

// Ann's laptop sees her expectations before she arrives. Her phone is only used after that. Sending
// the review is the one call that's meant to reveal them.
test "nothing tells anyone, even its guest, what an arrived trip's expectations are"
    with scenarios {
  set_time_limit(5m)
  two_worlds.run(play, except: ["POST /_calls/trips/review"], worlds => {
    (admin, laptop, (bo, _)) = (signed_in("admin"), joined("ann"), invited("bo"))
    signing_in = Server.account.sign_in("ann@example.com", "a-password")
    phone = as_user("phone").with_login(anonymous().post_call(signing_in))
    (one, other) = (plan_for(rated(1, 2, 3, 4)), plan_for(rated(5, 0, 0, 1)))
    _ = worlds.secretly_either(
      owner: laptop,
      outsiders: [copy phone, copy admin, copy bo, anonymous()],
      () => laptop.post_call(Server.plans.start(one)),
      () => laptop.post_call(Server.plans.start(other)),
    )

    id = copy laptop.send(Server.trips.mine())[0].id
    arrive(admin, id)
    admin.send(Server.desk.change_seller(desk.seen_sale(admin, id), "direct"))
    _ = phone.post_call(Server.plans.revise(id, Edit.of(one, other)))
    bo.send(Server.trips.review(arrived_on(bo, admin, one), rated(3, 3, 3, 3)))
    _ = bo.send(Server.plans.start(plan_for(rated(3, 3, 3, 3), :unlisted("Ibis"))))
    admin.send(Server.unlisted.assign("Ibis", none))
    _ = admin.send(Server.seller_report.read("direct", :ever, 0))
    _ = admin.send(Server.seller_report.sheet("direct", :ever))
    for subject in Subject.all {
      _ = admin.send(Server.subject_report.read(subject, :ever, none, 0))
    }
  })
}

const only_for_managers: List<Text> = [
  "/_calls/agents/*", "/_calls/desk/*", "/_calls/outreach/*", "/_calls/people/*",
  "/_calls/report/*", "/_calls/seller_report/*", "/_calls/subject_report/*", "/_calls/unlisted/*",
  "/reviews.csv",
]

// This sends thousands of made-up requests, and fails on a broken rule, a panic or a 500.
test "no request breaks a rule" (seed: request_search.Seed) with scenarios {
  set_time_limit(5m)
  request_search.run(play, seed, set_up_users)
}

// List what a lower role may use after `except`, so that a route that's added later is refused too.
const only_for_admins = """
  /_calls/people/* except /_calls/people/list /_calls/people/invite /_calls/people/withdraw
  /_calls/people/set_disabled
  """

// This is called for each of two users, on one server. If the test can't make an export work, it
// prints a line to add here, and a release waits for that.
fn set_up_users(name: Str) -> Customer {
  (user, signed_out, admin) = (joined(name), joined("old-{name}"), signed_in("admin"))
  expect signed_out.post("/_calls/sign_out", "").status() == 204
  ((clerk, _), (leaver, leaver_id)) =
    (invited("clerk-{name}", :manager), invited("left-{name}", :manager))
  agent = admin.send(Server.agents.add("{name} Tours"))
  var expected = rated(3, 3, 4, 5)
  expected.food.note = "Fish for {name}"
  plan = plan_for(expected, :agent(agent))

  // They have a trip at each stage.
  (reviewed, _) = (arrived_on(user, admin, plan), arrived_on(user, admin, plan))
  user.send(Server.trips.review(reviewed, expected))
  upcoming = user.send(Server.plans.start(plan))
  unlisted = plan_for(expected, :unlisted("{name} Travel"))
  _ = user.send(Server.plans.revise(upcoming, Edit.of(plan, unlisted)))
  admin.send(Server.unlisted.assign("{name} Travel", none))
  admin.send(Server.desk.change_seller(desk.seen_sale(admin, upcoming), agent))
  Customer {
    people: [user],
    staff: [copy admin, copy clerk],  // They may see every user's data.
    staff_only: only_for_managers,
    refused: [(signed_out, "/_calls/account/me"), (clerk, only_for_admins)],
    leavers: [(leaver, admin.new_call(Server.people.set_disabled(leaver_id, true)))],
  }
}
