import time
import server/scenarios
import ./main { play }
import ./scenes/samples { march, ski_week }
import ./scenes/users { joined }

test "a trip needs a real time zone" with scenarios {
  play(() => {
    expect joined("ann").send(Server.trips.create(ski_week, "Mars/Olympus", :usd)) fails e
      and e.message == "Choose a time zone."
  })
}

test "trips are listed soonest first, and those that are over come last" with scenarios {
  play(() => {
    ann = joined("ann")
    for day in [march(9), time.Date { year: 2026, month: 8, day: 1 }, march(3)] {
      _ = ann.send(Server.trips.create(Plan { ..ski_week, starts: day, ends: day }, "UTC", :usd))
    }

    expect ann.send(Server.trips.mine()).map(card => Int(card.plan.starts.day)) == [3, 9, 1]
  })
}
