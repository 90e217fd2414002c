import server/scenarios
import ./costs
import ./main { play }
import ./scenes/party { booked_by }
import ./scenes/samples { van }
import ./scenes/users { joined }

test "a long history comes in pages, and has only its own trip's lines" with scenarios {
  play(() => {
    ann = joined("ann")
    (_, id) = (booked_by(ann), booked_by(ann))
    for _ in 0..49 { ann.send(Server.costs.add(id, van)) }
    first = ann.send(Server.history.newest(id, none))
    second = ann.send(Server.history.newest(id, first.next))
    expect first.lines.size == 50 and second.lines.size == 2 and second.lines[1].deed is :planned
  })
}
