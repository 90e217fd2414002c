#!/usr/bin/env python3
"""Runs the largest books through the built server: 50 people who have each paid toward 100 costs,
and recorded 500 payments. It takes minutes, so run it by hand, after `stet build`."""
import datetime, os, pathlib, sys, tempfile

top = pathlib.Path(__file__).resolve().parent.parent
sys.path.append(str(top / "test"))
os.environ.update(PROGRAM=str(top / "tmp/main"), PORT="8123", URL="http://127.0.0.1:8123")
from built_server import Person, refusal, serving, slowest


def play():
    people = [Person().sign_up(f"person{n:02}", f"person{n:02}") for n in range(50)]
    organizer, *friends = people
    day = lambda offset: str(datetime.date.today() + datetime.timedelta(offset))
    plan = dict(name="Reunion", destination="", starts=day(90), ends=day(97))
    trip = organizer.call("trips/create", plan=plan, zone="Europe/Paris", currency="eur")
    code = organizer.call("joining/link_code", id=trip)
    for friend in friends:
        friend.join(trip, code)
    payers = lambda: organizer.call("shares/payers", id=trip)
    ids = [payer["id"] for payer in payers()]

    # Half of the costs are locked in, and everyone pays their own way.
    for offset in [-5] * 50 + list(range(5, 55)):
        booking = dict(title="Room", amount=10_000_000, pricing="per_person", last_day=day(offset))
        organizer.call("costs/add", id=trip, booking=booking)
    in_full = dict(was=0, now=10_000_000)
    for bill in organizer.call("suppliers/list", id=trip):
        for id in ids:
            organizer.call("suppliers/set_paid", id=trip, cost_id=bill["id"], person=id, edited=in_full)

    # Each records 499 payments from the one before, and one to them.
    for n, person in enumerate(people):
        for sender, receiver in [(ids[n - 1], ids[n])] * 499 + [(ids[n], ids[n - 1])]:
            person.call("payments/record", id=trip, sender=sender, receiver=receiver, amount=10_000_000)

    # After this, every cost has refunds to collect.
    for friend in friends:
        assert len(friend.call("leaving/outlook", id=trip)["refunds"]) == 50
        friend.call("leaving/leave", id=trip, seen_price=500_000_000_00)
    for row in organizer.call("costs/list", id=trip)[:50]:
        was = row["cost"]["booking"]
        halved = dict(was=was, now=dict(was, amount=5_000_000))
        organizer.call("costs/change", id=trip, cost_id=row["cost"]["id"], edited=halved)

    def awaited_by(person):
        return person.call("payments/list", id=trip, is_confirmed=False, page=1)["rows"][0]["id"]

    for friend in friends:
        assert friend.call("trips/mine")[0]["position"]["to_confirm"] == 1
        friend.call("payments/confirm", id=trip, payment_id=awaited_by(friend))

    organizer.call("moving/move", id=trip, starts=day(104))
    assert [payer["refunds"] for payer in payers()] == [250_000_000_00] + [750_000_000_00] * 49
    assert [payer["balance"] for payer in payers()] == [-10_000_000_00, 10_000_000_00] + [0] * 48
    assert [line["amount"] for line in organizer.call("settling/summary", id=trip)["plan"]] == [10_000_000_00]
    assert sum(len(bill["outlays"]) for bill in organizer.call("suppliers/list", id=trip)) == 5000
    assert len(organizer.call("payments/list", id=trip, is_confirmed=True, page=1000)["rows"]) == 24
    assert refusal(lambda: organizer.call("organizing/delete", id=trip)) == 400

    organizer.call("payments/confirm", id=trip, payment_id=awaited_by(organizer))
    for row in organizer.call("costs/list", id=trip):
        for id in ids:
            refunded = dict(was=10_000_000, now=0)
            organizer.call("suppliers/set_paid", id=trip, cost_id=row["cost"]["id"], person=id, edited=refunded)
        organizer.call("costs/remove", id=trip, seen=row["cost"])

        # Once the locked costs are removed, the others have gone. They're all at their limit.
        leaver = friends[0]
        assert len(leaver.call("settling/summary", id=trip)["members"]) >= 3
        one_more = dict(id=trip, sender=ids[1], receiver=ids[0], amount=1)
        assert refusal(lambda: leaver.call("payments/record", **one_more)) == 400
    organizer.call("organizing/delete", id=trip)


with tempfile.TemporaryDirectory() as folder:
    os.chdir(folder)
    with serving():
        play()

for export, seconds in slowest.items():
    print(f"{export}: {seconds * 1000:.0f} ms at most")
