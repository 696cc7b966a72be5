import server/scenarios { anonymous }
import ./account { joined, signed_in }
import ./desk { arrived_on }
import ./main { play }
import ./plans { plan_for, rated }
import ./report { stay }
import ./agents

test "the spreadsheet has every review, nothing sealed, and no formulas" with scenarios {
  play(() => {
    (manager, bo) = (signed_in("admin"), joined("bo"))
    var found = rated(3, 2, 0, 2)
    found.wildlife.note = "=1+1"
    stay(manager, "ann", :direct, rated(2, 0, 4, 5), found)
    _ = arrived_on(bo, manager, plan_for(rated(5, 5, 5, 5)))

    expect manager.get("/reviews.csv").body.lines()[1..] == [
      "ann,2027-03-01,Direct bookings,Boat ride,2,3,1,,",
      "ann,2027-03-01,Direct bookings,Rooms,,2,,,",
      "ann,2027-03-01,Direct bookings,Food,4,,,,",
      `"ann","2027-03-01","Direct bookings","Wildlife","5","2","-3","","'=1+1"`,
    ]

    expect bo.get("/reviews.csv").status() == 403
      and anonymous().get("/reviews.csv").status() == 401
  })
}

test "a spreadsheet program doesn't turn what people wrote into dates or numbers" with scenarios {
  play(() => {
    manager = signed_in("admin")
    var expected = rated(3, 0, 0, 0), found = rated(1, 0, 0, 0)
    (expected.boat.note, found.boat.note) = ("3-4", "2/10")
    stay(manager, "007", :agent(manager.send(Server.agents.add("1E5"))), expected, found)
    expect manager.get("/reviews.csv").body.lines()[1].replace(`"`, "")
      == "'007,2027-03-01,'1E5,Boat ride,3,1,-2,'3-4,'2/10"
  })
}
