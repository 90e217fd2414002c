import server/scenarios { wait }
import ./main { play }
import ./scenes/party { booked_by, cost_named, rebook }
import ./scenes/samples { chalet, march, van }
import ./scenes/users { joined }

test "a cost can be raised through its last day, and after that only lowered" with scenarios {
  play(() => {
    ann = joined("ann")
    id = booked_by(ann)
    wait(24h)
    rebook(ann, id, Booking { ..chalet, amount: 1000 })
    wait(24h)
    for booking in [
      Booking { ..chalet, amount: 1000.01 },
      Booking { ..chalet, last_day: march(9) },
      Booking { ..chalet, pricing: :per_person },
    ] {
      expect rebook(ann, id, booking) fails e and e.message.contains("This cost is locked in")
    }

    rebook(ann, id, chalet)
    expect ann.send(Server.costs.list(id)).map(it => it.total) == [900_00, 300_00]
  })
}

test "a cost isn't changed or removed from a screen that's out of date" with scenarios {
  play(() => {
    ann = joined("ann")
    id = booked_by(ann)
    seen = cost_named(ann, id, "Van")
    rebook(ann, id, Booking { ..van, amount: 350 })
    late_edit = Server.costs.change(id, seen.id, Edit.of(van, Booking { ..van, amount: 10 }))
    expect ann.send(late_edit) fails e and e.code == "changed_elsewhere"
    expect ann.send(Server.costs.remove(id, Seen.of(seen))) fails e
      and e.code == "changed_elsewhere"
    ann.send(Server.costs.remove(id, Seen.of(cost_named(ann, id, "Van"))))
    expect ann.send(late_edit) fails e and e.message == "That cost has been removed."
  })
}

test "a last day after the trip is refused, and so is one cost too many" with scenarios {
  play(() => {
    ann = joined("ann")
    id = booked_by(ann)
    too_late = Booking { ..van, last_day: march(28) }
    expect ann.send(Server.costs.add(id, too_late)) fails e and e.message.contains("after the trip")
    expect rebook(ann, id, too_late) fails e and e.message.contains("after the trip")
    for _ in 2..100 { ann.send(Server.costs.add(id, van)) }
    expect ann.send(Server.costs.add(id, van)) fails e and e.message.contains("up to 100 costs")
  })
}
