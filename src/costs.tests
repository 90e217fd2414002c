import test_tabs { css }
import server/scenarios { wait }
import ./main { play }
import ./scenes/party { booked_by, cost_named, planned_by, rebook }
import ./scenes/samples { chalet, march, van }
import ./scenes/users { joined }

test "a cost can be raised through its last day, and after that only lowered" with scenarios {
  play(() => {
    ann = joined("ann")
    id = booked_by(ann)
    wait(24h)
    rebook(ann, id, Booking { ..chalet, amount: 1000 })
    wait(24h)
    for booking in [
      Booking { ..chalet, amount: 1000.01 },
      Booking { ..chalet, last_day: march(9) },
      Booking { ..chalet, pricing: :per_person },
    ] {
      expect rebook(ann, id, booking) fails e and e.message.contains("This cost is locked in")
    }

    rebook(ann, id, chalet)
    expect ann.send(Server.costs.list(id)).map(it => it.total) == [900_00, 300_00]
  })
}

test "a cost isn't changed or removed from a screen that's out of date" with scenarios {
  play(() => {
    ann = joined("ann")
    id = booked_by(ann)
    seen = cost_named(ann, id, "Van")
    rebook(ann, id, Booking { ..van, amount: 350 })
    late_edit = Server.costs.change(id, seen.id, Edit.of(van, Booking { ..van, amount: 10 }))
    expect ann.send(late_edit) fails e and e.code == "changed_elsewhere"
    expect ann.send(Server.costs.remove(id, Seen.of(seen))) fails e
      and e.code == "changed_elsewhere"
    ann.send(Server.costs.remove(id, Seen.of(cost_named(ann, id, "Van"))))
    expect ann.send(late_edit) fails e and e.message == "That cost has been removed."
  })
}

test "a last day after the trip is refused, and so is one cost too many" with scenarios {
  play(() => {
    ann = joined("ann")
    id = booked_by(ann)
    too_late = Booking { ..van, last_day: march(28) }
    expect ann.send(Server.costs.add(id, too_late)) fails e and e.message.contains("after the trip")
    expect rebook(ann, id, too_late) fails e and e.message.contains("after the trip")
    for _ in 2..100 { ann.send(Server.costs.add(id, van)) }
    expect ann.send(Server.costs.add(id, van)) fails e and e.message.contains("up to 100 costs")
  })
}

// ## Through the page

test "the organizer adds, edits and removes a cost" with scenarios, test_tabs {
  play(() => {
    ann = joined("ann")
    tab = ann.open_tab("/trips/{planned_by(ann)}")
    expect tab.is_visible("No costs yet")
    tab.click("Add a cost")
    tab.type("What it's for", "Chalet")
    tab.type("Amount (USD)", "0")
    tab.type("Last day to cancel", "2027-03-05")
    tab.click("Add cost")
    expect tab.is_visible("Enter an amount from 0.01 to 10,000,000.")
    tab.type("Amount (USD)", "1200.50")
    tab.click("Add cost")
    expect tab.texts(css(".cost-total")) == ["$1,200.50"]

    tab.click("Edit Chalet")
    tab.type("Last day to cancel", "2027-02-28")
    expect tab.has_text(css("dialog"), "That day has passed")
    tab.click("Save")
    expect tab.texts(css("td .badge")) == ["Locked in"]

    tab.click("Edit Chalet")
    expect tab.is_disabled("Last day to cancel")
    tab.type("Amount (USD)", "1300")
    tab.click("Save")
    expect tab.is_visible("This cost is locked in, so you can only rename it or lower it.")
    tab.click("Cancel")
    tab.click("Remove Chalet")
    tab.click("Remove")
    expect tab.is_visible("No costs yet")
  })
}
