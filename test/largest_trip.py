#!/usr/bin/env python3
"""Runs the largest allowed trip through the built server: 50 people, 100 costs and 50 requests."""
import datetime
from built_server import Person, serving, slowest

longest_name = "é" * 100


def play():
    logins = [f"person{n:02}" for n in range(51)]
    organizer, newcomer, *friends = [Person().sign_up(login, login) for login in logins]
    namesakes = [Person().sign_up(f"guest{n:02}", longest_name) for n in range(49)]
    today = datetime.date.today()
    day = lambda offset: str(today + datetime.timedelta(offset))
    plan = dict(name="Reunion", destination="", starts=day(90), ends=day(97))
    trip = organizer.call("trips/create", plan=plan, zone="Europe/Paris", currency="eur")
    code = organizer.call("joining/link_code", id=trip)

    # Half of the costs are locked in, and each of the rest locks on a day of its own.
    for offset in [-5] * 50 + list(range(5, 55)):
        booking = dict(title="Room", amount=10_000_000, pricing="group", last_day=day(offset))
        organizer.call("costs/add", id=trip, booking=booking)

    for friend in friends:
        friend.join(trip, code)
    for friend in reversed(friends):
        friend.call("leaving/leave", id=trip, seen_price=10_000_000_00)
    for guest in [newcomer, *namesakes]:
        guest.call("requests/ask", id=trip, code=code)
    assert organizer.call("trips/mine")[0]["requests_to_answer"] == 50
    for request in organizer.call("requests/list", id=trip):
        organizer.call("requests/answer", id=trip, guest=request["id"], is_approved=True)
    newcomer.join(trip, code)

    # Only the open costs move.
    assert len(organizer.call("moving/preview", id=trip, starts=day(104))["allowed"]["costs"]) == 100
    organizer.call("moving/move", id=trip, starts=day(104))
    last_days = [row["cost"]["booking"]["last_day"] for row in organizer.call("costs/list", id=trip)]
    assert last_days == [day(offset) for offset in [-5] * 50 + list(range(19, 69))]

    payers = organizer.call("shares/payers", id=trip)
    assert [payer["name"] for payer in payers] == [f"person{n:02}" for n in [0, 1, *range(49, 1, -1)]]
    assert [payer["owes"] for payer in payers] == [260_000_000_00] * 2 + [10_000_000_00] * 48
    assert len(newcomer.call("leaving/standing", id=trip)["going"]["rises"]) == 50
    assert len(newcomer.call("shares/by_cost", id=trip)) == 100

    for guest in namesakes[:48]:
        guest.join(trip, code)
    payers = organizer.call("shares/payers", id=trip)
    numbered = [longest_name] + [f"{longest_name} ({n})" for n in range(2, 49)]
    assert [payer["name"] for payer in payers] == ["person00", *reversed(numbered), "person01"]
    assert organizer.call("history/newest", id=trip, before=None)["lines"][0]["name"] == numbered[-1]
    organizer.call("organizing/replace_link", id=trip)
    assert organizer.call("requests/list", id=trip) == []
    organizer.call("organizing/hand_over", id=trip, person=payers[1]["id"])
    assert organizer.call("trips/heading", id=trip)["organizer_name"] == numbered[-1]


with serving():
    play()

for export, seconds in slowest.items():
    print(f"{export}: {seconds * 1000:.0f} ms at most")
