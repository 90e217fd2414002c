#!/usr/bin/env python3
"""Opens a trip that was saved before there were requests or numbered names.

older_trip.zip is the store that the build of commit 033ff14 left. Ann entered a locked house of
$900 and an open van of $300. Bo, Cy and a second Cy joined, and Bo left at $225.
"""
import zipfile
from built_server import Person, serving

with zipfile.ZipFile(__file__.removesuffix(".py") + ".zip") as store:
    store.extractall("data")

with serving():
    ann, second = Person(), Person()
    ann.call("account/sign_in", email="ann@example.com", password="a-password")
    second.call("account/sign_in", email="second@example.com", password="a-password")
    trip = ann.call("trips/mine")[0]["id"]
    payers = second.call("shares/payers", id=trip)
    debts = [(payer["name"], payer["owes"]) for payer in payers]
    assert debts == [("Ann", 325_00), ("Cy", 325_00), ("Cy (2)", 325_00), ("Bo", 225_00)], debts
    assert payers[2]["is_me"]
    assert ann.call("requests/list", id=trip) == []
    lines = ann.call("history/newest", id=trip, before=None)["lines"]
    assert [line["name"] for line in lines[:4]] == ["Bo", "Cy (2)", "Cy", "Bo"]
