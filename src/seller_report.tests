import test_tabs { BrowserTab, css }
import server/scenarios { TestClient, anonymous, wait }
import ../share/sellers { AgentName, Seller }
import ./account { joined, signed_in }
import ./agents
import ./desk { arrived_on }
import ./main { play }
import ./plans { plan_for, rated }
import ./report { dine, food_verdicts, listed, named_for_food, stay, travel }

fn cells(tab: BrowserTab, subject: Subject) -> Text {
  tab.texts(css("[data-subject={subject.name}] td")).join(" | ")
}

fn on_food(tab: BrowserTab) -> Text { copy tab.texts(css(".sentence"))[2] }

test "the page has notes and small figures, and the sheet gives nobody away"
    with scenarios, test_tabs {
  play(() => {
    manager = signed_in("admin")
    (otter, heron) = (listed(manager, "Otter"), listed(manager, "Heron"))
    for number in 1..=10 {
      wildlife = if number <= 2 { 4 } else { 0 }
      var hopes = rated(0, 0, 5, wildlife), found = rated(0, 0, 3, wildlife / 4)
      (hopes.food.note, found.food.note) = ("Feast {number}", "Rice {number}")
      if number == 10 {
        _ = arrived_on(joined("sealed"), manager, plan_for(hopes, otter))
      } else {
        stay(manager, "zuleika{number}", otter, hopes, found)
      }

      stay(manager, "bo{number}", heron, rated(0, 0, 3, 3), rated(0, 0, 3, 3))
    }

    // This comes first, since the browser's other tabs add to what it has received.
    paper = manager.open_tab("/agents/{otter.group_id()}/sheet?period=quarter")
    for word in ["Heron", "zuleika", "Feast", "Rice"] {
      expect not paper.received_text().contains(word) and not paper.screen().contains(word)
    }

    food = "5.0 | 3.0 | −2.0 | 9 | 3.0 | 3.0 | 0.0 | 10"
    tab = manager.open_tab("/gaps?period=quarter")
    tab.click("Otter")
    expect cells(tab, :food) == food and on_food(tab).starts_with("It's likely oversold")
    expect cells(tab, :wildlife) == "4.0 | 1.0 | −3.0 | 2 | 3.0 | 3.0 | 0.0 | 10"
    expect tab.texts(css(".note")).chunks(2).map(it => it.join(""))
      == List.filled_by(9, i => "“Feast {9 - i}”“Rice {9 - i}”")
    expect not tab.received_text().contains("Feast 10")

    tab.click("Sheet for the agent")
    expect tab.address() == paper.address()
    expect paper.texts(css("hgroup > *"))
      == ["Otter", "Guest reviews · Last 90 days · March 1, 2027"]
    expect cells(paper, :food) == food and on_food(paper).contains("we'd welcome a talk")
    expect cells(paper, :wildlife) == "Too few reviews to show | 3.0 | 3.0 | 0.0 | 10"
    expect manager.send(Server.seller_report.sheet(otter.group_id(), :ever)).subjects[3].own
      == Tally {}

    paper.visit("/agents/{heron.group_id()}/sheet")
    expect cells(paper, :wildlife) == "3.0 | 3.0 | 0.0 | 10 | Too few reviews to show"
    expect on_food(paper).starts_with("We're glad")
  })
}

test "a seller isn't said to oversell what lets everyone down" with scenarios, test_tabs {
  play(() => {
    manager = signed_in("admin")
    dine(manager, "ann", listed(manager, "Otter"), 9, -3)
    dine(manager, "bo", listed(manager, "Heron"), 9, -1)
    dine(manager, "cy", :direct, 9, -1)
    expect food_verdicts(manager) == ["Work at the lodge", "Likely oversold"]
    expect named_for_food(manager) == ["Otter"]
    tab = manager.open_tab("/agents")
    tab.click("Heron")
    expect on_food(tab)
      == "Their guests are let down, but not clearly more than everyone else; with 9 guests, a shortfall counts from 1.0."
  })
}

test "one person's three trips are one guest's" with scenarios, test_tabs {
  play(() => {
    (manager, ann) = (signed_in("admin"), joined("ann"))
    otter = listed(manager, "Otter")
    for _ in 0..3 {
      travel(manager, ann, otter, rated(0, 0, 5, 0), rated(0, 0, 1, 0))
    }

    expect food_verdicts(manager) == ["Too few reviews"]
    dine(manager, "bo", listed(manager, "Heron"), 10, 0)
    expect food_verdicts(manager) == ["Too early to say why"]
    tab = manager.open_tab("/gaps")
    expect tab.texts(css("article .gap"))[2] == "−0.9"
      and tab.has_text(css("[data-subject=food]"), "11 guests")
    tab.click("Otter")
    expect cells(tab, :food).starts_with("5.0 | 1.0 | −4.0 | 1 |")
    tab.click("Sheet for the agent")
    expect cells(tab, :food) == "Too few reviews to show | 3.0 | 3.0 | 0.0 | 10"
    expect on_food(tab) == "We haven't yet heard from enough of your guests to say."
  })
}

test "a seller's notes come 50 trips at a time, and none is skipped" with scenarios, test_tabs {
  play(() => {
    (manager, ann) = (signed_in("admin"), joined("ann"))
    otter = listed(manager, "Otter")
    for number in 1..=51 {
      var hopes = rated(3, 3, 3, 3), found = rated(3, 3, 3, 3)
      if number % 2 == 0 { hopes.boat.note = "{number}" } else { found.rooms.note = "{number}" }
      travel(manager, ann, otter, hopes, found)

      // Neither of these takes up a place.
      if number == 25 {
        travel(manager, ann, :direct, hopes, found)
        travel(manager, ann, otter, rated(3, 3, 3, 3), rated(3, 3, 3, 3))
      }

      if number == 50 {
        full = manager.send(Server.seller_report.read(otter.group_id(), :ever, 0))
        expect full.noted.size == 50 and not full.has_older_notes
      }
    }

    newest = List.filled_by(50, i => Text("“{51 - i}”"))
    tab = manager.open_tab("/agents/{otter.group_id()}")
    expect tab.texts(css(".note")) == newest and not tab.is_visible("Newer")
    tab.click("Older")
    expect tab.texts(css(".note")) == ["“1”"] and not tab.is_visible("Older")
    tab.click("Newer")
    expect tab.texts(css(".note")) == newest

    // Another period starts from its newest notes.
    tab.click("Older")
    tab.type("Period", "Last 30 days")
    expect tab.texts(css(".note")) == newest
  })
}

test "the fullest sheet prints on one A4 page, without its buttons" with scenarios, test_tabs {
  set_time_limit(120s)
  play(() => {
    manager = signed_in("admin")
    widest = listed(manager, AgentName.of("W".repeat(60)) else never)

    // Either every gap is amber, so each row also says "possibly chance", or the seller is named
    // for every subject, which has the longest sentence.
    is_named = each(false, true)
    for number in 1..=6 {
      seller = if number <= 3 { copy widest } else { Seller.direct }
      found = if is_named and number <= 3 { 1 } else { 3 }
      stay(manager, "ann{number}", seller, rated(4, 4, 4, 4), rated(found, found, found, found))
    }

    tab = manager.open_tab("/agents/{widest.group_id()}/sheet")
    expect tab.count(css(".chance")) == (if is_named { 4 } else { 8 }) and tab.is_visible("Print")
    expect tab.texts(css(".sentence")).all(it => it.contains("will look into") == is_named)

    // This is A4 inside its 15 mm margins, at 96 pixels to the inch.
    tab.resize(680, 1009)
    tab.set_printing(true)
    sheet = tab.bounding_box(css("main"))
    expect sheet.y + sheet.height <= 1009.0 and not tab.overflows_horizontally(css("html"))
    expect tab.count(css("nav")) == 0 and not tab.is_visible("Print") and not tab.is_visible("Back")
  })
}

test "every seller has a page and a sheet, which only managers open" with scenarios, test_tabs {
  play(() => {
    (manager, ann, ending) = (signed_in("admin"), joined("ann"), each("", "/sheet"))
    otter = listed(manager, "Otter").group_id()
    manager.send(Server.agents.set_offered(otter, false))
    for id in [otter, "direct"] {
      address = "/agents/{id}{ending}"
      expect manager.open_tab(address).has_text(css("main"), "no reviews")
      expect ann.open_tab(address).is_visible("You don't have permission to do that.")
      expect anonymous().open_tab(address).is_visible("Password")
    }

    for id in ["made-up", "unlisted"] {
      expect manager.open_tab("/agents/{id}{ending}").is_visible("That seller wasn't found.")
    }
  })
}

// What the card, the seller's page and their sheet say about the rooms.
fn on_rooms(manager: TestClient, seller: Seller) -> List<Text> {
  page = "/agents/{seller.group_id()}"
  card = manager.open_tab("/gaps")
  expect card.texts(css("[data-subject=rooms] .verdict")) == ["Likely oversold"]
  [card, manager.open_tab(page), manager.open_tab("{page}/sheet")].flat_map(
    tab => tab.texts(css("[data-subject=rooms] :is(.finding, .sentence)"))
  )
}

fn sleep_there(manager: TestClient, family: Str, seller: Seller, expected: [Int], found: Int) {
  for number, rating in expected {
    stay(manager, "{family}{number}", seller, rated(0, rating, 0, 0), rated(0, found, 0, 0))
  }
}

test "an agent whose guests expected less than others isn't asked about their description"
    with scenarios, test_tabs {
  play(() => {
    manager = signed_in("admin")
    otter = listed(manager, "Otter Tours")
    sleep_there(manager, "ann", otter, [3; 3], 1)
    sleep_there(manager, "bo", :direct, [5; 3], 5)
    expect on_rooms(manager, otter) == [
      "Guests of Otter Tours are clearly more let down than the rest. They expected 3.0, where other guests expected 5.0, so also check what they were given.",
      "It's likely oversold, as their guests are clearly more let down than the rest, but also check what they were given; with 3 guests, a shortfall counts from 1.8.",
      "Your guests were more disappointed than others, so the lodge will look into what they were given; with 3 guests, a shortfall counts from 1.8.",
    ]
  })
}

test "it takes expecting 0.5 more than others for the description to be blamed"
    with scenarios, test_tabs {
  play(() => {
    (manager, fives) = (signed_in("admin"), each(5, 4))
    otter = listed(manager, "Otter Tours")
    sleep_there(manager, "ann", otter, List.filled_by(10, i => if i < fives { 5 } else { 4 }), 3)
    sleep_there(manager, "bo", :direct, [4; 10], 4)
    expect on_rooms(manager, otter)
      == if fives == 5 {
        [
          "Guests of Otter Tours are clearly more let down than the rest. They expected 4.5, where other guests expected 4.0.",
          "It's likely oversold, as their guests are clearly more let down than the rest; with 10 guests, a shortfall counts from 1.0.",
          "Your guests were more disappointed than others, so we'd welcome a talk about how it's described; with 10 guests, a shortfall counts from 1.0.",
        ]
      } else {
        [
          "Guests of Otter Tours are clearly more let down than the rest. They expected 4.4, where other guests expected 4.0, so also check what they were given.",
          "It's likely oversold, as their guests are clearly more let down than the rest, but also check what they were given; with 10 guests, a shortfall counts from 1.0.",
          "Your guests were more disappointed than others, so the lodge will look into what they were given; with 10 guests, a shortfall counts from 1.0.",
        ]
      }
  })
}
