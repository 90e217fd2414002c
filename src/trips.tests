import test_tabs { css }
import server/scenarios
import ./account { joined }
import ./main { play }
import ./sheet { march }

// A scene starts on March 1, 2027, at 09:00 UTC.
pub const ski_week = Plan {
  name: "Ski week",
  destination: "Chamonix",
  starts: march(20),
  ends: march(27),
}

test "a trip is listed for its organizer, and for nobody else" with scenarios, test_tabs {
  play(() => {
    (ann, bo) = (joined("ann"), joined("bo"))
    _ = ann.send(Server.trips.create(ski_week, "Europe/Paris", :usd))
    expect ann.open_tab("/").texts(css("li")) == ["Ski week"]
    expect bo.send(Server.trips.mine()).is_empty()
  })
}

test "a trip needs a real time zone" with scenarios {
  play(() => {
    expect joined("ann").send(Server.trips.create(ski_week, "Mars/Olympus", :usd)) fails e
      and e.message == "Choose a time zone."
  })
}
