#!/usr/bin/env python3
"""Runs the largest allowed trip through the built server: 50 people and 100 costs."""
import datetime, json, os, re, subprocess, time, urllib.request, uuid

slowest = {}


class Person:
    def __init__(self, name):
        self.cookie = ""
        account = dict(name=name, email=f"{name}@example.com", password="a-password")
        self.call("account/join", **account, code=None)
        code = logged(rf"{name}@example\.com.*?(\w{{4}}-\w{{4}}-\w{{4}})")
        self.call("account/join", **account, code=code)

    def call(self, export, **arguments):
        headers = {
            "Content-Type": "application/json",
            "Idempotency-Key": str(uuid.uuid4()),
            "Cookie": self.cookie,
        }
        url = f"{os.environ['URL'].rstrip('/')}/_calls/{export}"
        request = urllib.request.Request(url, json.dumps(arguments).encode(), headers)
        started = time.monotonic()
        with urllib.request.urlopen(request, timeout=30) as reply:
            self.cookie = reply.headers.get("Set-Cookie", self.cookie).split(";")[0]
            body = reply.read()
        slowest[export] = max(slowest.get(export, 0), time.monotonic() - started)
        return json.loads(body or "null")

    def join(self, trip, code):
        offer = self.call("joining/invitation", id=trip, code=code)["entry"]["open"]
        self.call("joining/join", id=trip, code=code, seen=offer["terms"])


def logged(pattern):
    for _ in range(1000):
        with open("server.log") as log:
            if found := re.search(pattern, log.read(), re.DOTALL):
                return found[1]
        time.sleep(0.02)
    raise TimeoutError(f"the server didn't log {pattern}")


def play():
    organizer, newcomer, *friends = [Person(f"person{n:02}") for n in range(51)]
    today = datetime.date.today()
    day = lambda offset: str(today + datetime.timedelta(offset))
    plan = dict(name="Reunion", destination="", starts=day(90), ends=day(97))
    trip = organizer.call("trips/create", plan=plan, zone="Europe/Paris", currency="eur")
    code = organizer.call("joining/link_code", id=trip)

    # Half of the costs are locked in, and each of the rest locks on a day of its own.
    for offset in [-5] * 50 + list(range(5, 55)):
        booking = dict(title="Room", amount=10_000_000, pricing="group", last_day=day(offset))
        organizer.call("costs/add", id=trip, booking=booking)

    for friend in friends:
        friend.join(trip, code)
    for friend in reversed(friends):
        friend.call("leaving/leave", id=trip, seen_price=10_000_000_00)
    newcomer.join(trip, code)

    payers = organizer.call("shares/payers", id=trip)
    assert [payer["name"] for payer in payers] == [f"person{n:02}" for n in [0, 1, *range(49, 1, -1)]]
    assert [payer["owes"] for payer in payers] == [260_000_000_00] * 2 + [10_000_000_00] * 48
    assert len(newcomer.call("leaving/standing", id=trip)["going"]["rises"]) == 50
    assert len(newcomer.call("shares/by_cost", id=trip)) == 100


settings = dict(os.environ, SMTP="log", DATA="data")
with open("server.log", "w") as log:
    server = subprocess.Popen([os.environ["PROGRAM"]], env=settings, stdout=log, stderr=log)
try:
    logged(r"ready (\d+)")
    play()
finally:
    server.terminate()
    server.wait()

for export, seconds in slowest.items():
    print(f"{export}: {seconds * 1000:.0f} ms at most")
