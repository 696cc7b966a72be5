import test_tabs { css }
import server/scenarios { TestClient, becomes_true, wait }
import ../share/answers { Answers }
import ../share/sellers { AgentName, Seller }
import ./account { joined, signed_in }
import ./desk { arrived_on }
import ./main { play }
import ./plans { Plan, plan_for, rated }
import ./trips
import ./unlisted

// Takes a new guest through a whole trip.
pub fn stay(manager: TestClient, name: Str, seller: Seller, expected: Answers, found: Answers) {
  travel(manager, joined(name), seller, expected, found)
}

pub fn travel(
  manager: TestClient,
  guest: TestClient,
  seller: Seller,
  expected: Answers,
  found: Answers,
) {
  plan = Plan { arrives_on: lodge_date(Clock.now()), seller, expected }
  guest.send(Server.trips.review(arrived_on(guest, manager, plan), found))
}

// Adds new guests, who each find the food `gap` points from what they expected.
pub fn dine(manager: TestClient, family: Str, seller: Seller, count: Int, gap: Int) {
  expected = if gap < 0 { 5 } else { 3 }
  for number in 1..=count {
    stay(
      manager,
      "{family}{number}",
      seller,
      rated(0, 0, expected, 0),
      rated(0, 0, expected + gap, 0),
    )
  }
}

pub fn listed(manager: TestClient, name: AgentName) -> Seller {
  :agent(manager.send(Server.agents.add(name)))
}

// The food disappoints everyone, and the wildlife only Otter's guests. Few rate the rooms twice.
pub fn fill_lodge(manager: TestClient) {
  otter = Seller.agent(manager.send(Server.agents.add("Otter Tours")))
  heron = Seller.agent(manager.send(Server.agents.add("Heron Travel")))
  var hopes = rated(3, 4, 4, 5), found = rated(3, 2, 3, 2)
  (hopes.wildlife.note, found.wildlife.note) = ("Jaguars", "One frog")
  stay(manager, "ann", otter, hopes, found)
  stay(manager, "bo", otter, rated(3, 0, 4, 5), rated(4, 1, 2, 3))
  stay(manager, "cy", otter, rated(2, 5, 4, 4), rated(4, 0, 3, 4))
  stay(manager, "di", heron, rated(3, 0, 4, 3), rated(3, 0, 3, 3))
  stay(manager, "ed", heron, rated(4, 0, 3, 3), rated(4, 0, 3, 4))
  stay(manager, "flo", heron, rated(3, 0, 5, 3), rated(2, 0, 4, 3))
  stay(manager, "gus", :unlisted("Ibis"), rated(0, 3, 4, 0), rated(1, 3, 1, 5))

  // Hal hasn't sent a review, so counts for nothing.
  _ = arrived_on(joined("hal"), manager, plan_for(rated(5, 5, 5, 5), otter))
}

test "the manager sees each subject's gap, and what it suggests" with scenarios, test_tabs {
  play(() => {
    manager = signed_in("admin")
    fill_lodge(manager)
    tab = manager.open_tab("/")
    expect tab.address() == "/gaps" and tab.has_text(css("main > header"), "from 7 reviews.")
    expect tab.texts(css("article .gap")) == ["+0.3", "−1.0", "−1.3", "−0.7"]
    expect tab.texts(css("[data-subject=food] .legend span")) == ["Expected 4.0", "Found 2.7"]
    expect tab.attribute(css("[data-subject=food] .gap-line .span"), "style")
      == "left: 42.5%; width: 32.5%;"
    expect tab.count(css("[data-subject=food] .short-of")) == 1
    expect tab.count(css("[data-subject=boat] .short-of")) == 0

    // With so few guests, each of these gaps could be chance.
    expect tab.texts(css(".verdict"))
      == ["Lives up to it", "Too few reviews", "Too early to say why", "Too early to say why"]
    expect tab.texts(css("[data-subject=wildlife] .finding"))
      == ["It falls short for some guests, but it takes more reviews to tell why."]
  })
}

test "the manager sees each agent's gaps, and can sort by a subject" with scenarios, test_tabs {
  play(() => {
    manager = signed_in("admin")
    fill_lodge(manager)
    tab = manager.open_tab("/gaps")
    expect tab.texts(css("td strong")) == ["Heron Travel", "Otter Tours", "Agents not on the list"]
    expect tab.texts(css("td b")).chunks(4).map(row => row.join(" "))
      == ["−0.3 – −0.7 +0.3", "+1.0 −2.0 −1.3 −1.7", "– 0.0 −3.0 –"]
    expect tab.texts(css("td small"))[4..8] == ["3 guests", "1 guest", "3 guests", "3 guests"]
    expect tab.texts(css("td .amber b")) == ["−0.7", "−1.3", "−1.7"]
    expect tab.count(css("td .chance")) == 3 and tab.count(css("td .worse, td .far-worse")) == 0
    for (subject, worst) in [
      ("Boat ride", "Heron Travel"),
      ("Rooms", "Otter Tours"),
      ("Food", "Agents not on the list"),
      ("Wildlife", "Otter Tours"),
    ] {
      tab.click(css("th button", text: subject))
      expect tab.texts(css("td strong"))[0] == worst
    }
  })
}

test "a gap is amber and possibly chance, wherever it's drawn, until it reaches the bar"
    with scenarios, test_tabs {
  play(() => {
    manager = signed_in("admin")
    dine(manager, "ann", :direct, 8, -1)

    // Each screen has this many gaps, and this many figures and drawings of them.
    (address, figures, colored) = each(("/gaps", 2, 3), ("/gaps/food", 3, 5))
    tab = manager.open_tab(address)
    expect tab.count(css(".amber")) == colored and tab.count(css(".worse, .far-worse")) == 0
    expect tab.count(css(".chance", text: "possibly chance")) == figures

    dine(manager, "bo", :direct, 1, -1)
    tab.reload()
    expect tab.count(css(".worse")) == colored and tab.count(css(".amber, .chance")) == 0
  })
}

test "the gaps screen explains the bar" with scenarios, test_tabs {
  play(() => {
    manager = signed_in("admin")
    dine(manager, "ann", listed(manager, "Otter"), 1, -1)
    tab = manager.open_tab("/gaps")
    expect tab.texts(css(".the-bar dt, .the-bar dd")).chunks(2).map(it => it.join(": ")) == [
      "3 guests: 1.8 short", "4 guests: 1.5 short", "9 guests: 1.0 short", "16 guests: 0.8 short",
      "25 guests: 0.6 short", "36 guests: 0.5 short",
    ]
  })
}

test "an open report follows new reviews, and a period leaves out old ones"
    with scenarios, test_tabs {
  play(() => {
    manager = signed_in("admin")
    tab = manager.open_tab("/gaps")
    expect tab.is_visible("No reviews in this period")
    stay(manager, "ann", :direct, rated(3, 3, 3, 3), rated(1, 1, 1, 1))
    expect becomes_true(15s, () => tab.texts(css("article .gap")).first() == "−2.0")
    tab.close()

    wait(29 * 24h)
    expect signed_in("admin").send(Server.report.overview(:month)).review_count == 1
    wait(24h)
    stay(signed_in("admin"), "bo", :direct, rated(3, 3, 3, 3), rated(4, 4, 4, 4))
    later = signed_in("admin").open_tab("/gaps")
    expect later.texts(css("article .gap"))[0] == "−0.5"
    later.type("Period", "Last 30 days")
    expect later.texts(css("article .gap"))[0] == "+1.0"
  })
}

test "a guest can't see the gaps" with scenarios, test_tabs {
  play(() => {
    ann = joined("ann")
    expect ann.send(Server.report.overview(:ever)) fails e and e.kind is :forbidden
    expect ann.open_tab("/gaps").is_visible("You don't have permission to do that.")
  })
}

pub fn food_verdicts(manager: TestClient, period: Period = :ever) -> List<Text> {
  manager.open_tab("/gaps?period={period.name}").texts(css("[data-subject=food] .verdict"))
}

pub fn named_for_food(manager: TestClient) -> List<Text> {
  manager.send(Server.report.overview(:ever)).subjects[2].oversold.map(it => it.seller.name)
}

test "eight guests make a seller worth watching, and a ninth names them" with scenarios, test_tabs {
  play(() => {
    otter = listed(signed_in("admin"), "Otter")
    dine(signed_in("admin"), "early", otter, 1, -1)
    wait(40 * 24h)
    manager = signed_in("admin")
    dine(manager, "ann", otter, 8, -1)
    dine(manager, "bo", listed(manager, "Heron"), 10, 0)
    expect food_verdicts(manager, :month) == ["Lives up to it"]
    expect food_verdicts(manager) == ["Likely oversold"] and named_for_food(manager) == ["Otter"]

    tab = manager.open_tab("/gaps?period=month")
    expect tab.texts(css(".watched")) == ["Worth watching: Otter."]
    expect tab.texts(css("td .amber b")) == ["−1.0"]
    tab.type("Period", "All time")
    expect tab.count(css(".watched")) == 0 and tab.texts(css("td .worse b")) == ["−1.0"]
  })
}

test "two sellers are both named, and the lodge isn't blamed for them" with scenarios, test_tabs {
  play(() => {
    manager = signed_in("admin")
    dine(manager, "ann", listed(manager, "Otter"), 9, -2)
    dine(manager, "bo", listed(manager, "Heron"), 9, -2)
    dine(manager, "cy", :direct, 18, 0)
    expect food_verdicts(manager) == ["Likely oversold"]
    tab = manager.open_tab("/gaps")
    for name in ["Heron", "Otter"] {
      expect tab.has_text(css("[data-subject=food]"), "Guests of {name} are clearly more let down")
    }
  })
}

test "three guests only spare the lodge if they're clearly better off" with scenarios, test_tabs {
  play(() => {
    (gap, is_typed, shown) =
      each((0, false, "Work at the lodge"), (1, false, "Mixed"), (1, true, "Mixed"))
    manager = signed_in("admin")
    dine(manager, "ann", listed(manager, "Otter"), 20, -1)
    dine(manager, "bo", listed(manager, "Heron"), 20, -1)
    dine(
      manager,
      "cy",
      if is_typed { :unlisted("Tapir") } else { listed(manager, "Tapir") },
      3,
      gap,
    )
    expect food_verdicts(manager) == [shown] and named_for_food(manager).is_empty()
  })
}

test "a typed name only helps to blame the lodge once it's another seller's"
    with scenarios, test_tabs {
  play(() => {
    manager = signed_in("admin")
    (otter, heron) = (listed(manager, "Otter"), listed(manager, "Heron"))
    dine(manager, "ann", otter, 9, -2)
    dine(manager, "bo", :unlisted("Oter Tours"), 9, -2)
    expect food_verdicts(manager) == ["Too early to say why"]
    tab = manager.open_tab("/gaps")
    expect tab.has_text(css(".to-assign"), "9 reviews have a typed name to assign.")
    tab.click("Assign names")
    expect tab.is_visible("Assign Oter Tours")

    is_otter = each(true, false)
    meant = if is_otter { otter } else { heron }
    manager.send(Server.unlisted.assign("Oter Tours", meant.group_id()))
    expect food_verdicts(manager)
      == [if is_otter { "Too early to say why" } else { "Work at the lodge" }]
    expect manager.open_tab("/gaps").count(css(".to-assign")) == 0
  })
}
