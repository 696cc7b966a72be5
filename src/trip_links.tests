// The link in a reminder, `/?trip=ID`, which may be opened where someone else is signed in.
import test_tabs { BrowserTab, css }
import server/scenarios { checkpoint, last_as_reply, wait }
import ./account { joined, sign_in_by_form }
import ./change_seller { Lodge, open_lodge }
import ./desk { arrived_on }
import ./main { play }
import ./outreach
import ./plans { plan_for, rated }
import ./seller_report
import ./trips

const not_anns = "This trip isn't in ann's account"

fn has_form(tab: BrowserTab) -> Bool { tab.count(css("main form")) > 0 }

fn is_in_sight(tab: BrowserTab, text: Str) -> Bool {
  box = tab.bounding_box(css("main *", text: text))
  box.y >= 0.0 and box.y + box.height <= 700.0 and box.x + box.width <= 390.0
}

test "Bo's reminder, on Ann's phone, leads to his own review and leaves hers alone"
    with scenarios, test_tabs {
  set_time_limit(120s)
  play(() => {
    (Lodge { manager, otter, .. }, ann) = (open_lodge(), joined("ann"))
    anns = arrived_on(ann, manager, plan_for(rated(0, 0, 5, 0), otter))
    bos = arrived_on(joined("bo"), manager, plan_for(rated(0, 0, 2, 0)))
    since = checkpoint()
    manager.send(Server.outreach.remind(bos))
    wait(30s)
    expect last_as_reply(since.outgoing_calls("MAIL bo@example.com")).body.contains("/?trip={bos}")

    phone = ann.open_tab("/?trip={bos}")
    phone.resize(390, 700)
    expect not has_form(phone) and is_in_sight(phone, not_anns)
    phone.click("Sign in as someone else")
    sign_in_by_form(phone, "bo", "a-password")
    expect phone.address() == "/?trip={bos}" and is_in_sight(phone, "Answering as bo")
    for control in ["Food: 2, Fair", "Send my review", "Send"] { phone.click(control) }

    office = manager.open_tab("/agents/direct")
    expect office.texts(css("[data-subject=food] td"))[..4] == ["2.0", "2.0", "0.0", "1"]
    expect not manager.send(Server.seller_report.read(otter.group_id(), :ever, 0)).has_reviews
    account.signed_in("ann").send(Server.trips.review(anns, rated(0, 0, 5, 0)))
  })
}
