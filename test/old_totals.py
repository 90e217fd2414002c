#!/usr/bin/env python3
"""Opens a trip that was saved when each person had one total, and replaces those with payments.

old_totals.zip is the store that the build of commit 8e848c7 left. Ann, Bo and Cy share a locked
house of $900 and an open van of $300, with totals of $600 for Ann and $300 for Bo.
"""
import zipfile
from built_server import Person, refusal, serving

with zipfile.ZipFile(__file__.removesuffix(".py") + ".zip") as store:
    store.extractall("data")

with serving():
    ann, bo = Person(), Person()
    bo.call("account/sign_in", email="bo@example.com", password="a-password")
    ann.call("account/sign_in", email="ann@example.com", password="a-password")
    trip = ann.call("trips/mine")[0]["id"]
    column = lambda name: [payer[name] for payer in ann.call("shares/payers", id=trip)]
    plan = lambda: ann.call("settling/summary", id=trip).get("plan")
    assert column("balance") == [-200_00, 100_00, 400_00]

    anns, bos, _ = column("id")
    assert ann.call("trips/mine")[0]["position"]["to_suppliers"] == 0
    assert refusal(lambda: bo.call("shares/clear_total", id=trip, person=bos)) == 403
    for person in [anns, bos]:
        assert plan() is None
        ann.call("shares/clear_total", id=trip, person=person)
    ann.call("shares/clear_total", id=trip, person=bos)
    deeds = [line["deed"] for line in ann.call("history/newest", id=trip, before=None)["lines"]]
    assert [next(iter(deed)) for deed in deeds[:4]] == ["cleared_total"] * 2 + ["set_paid"] * 2

    house = ann.call("suppliers/list", id=trip)[0]["id"]
    ann.call("suppliers/set_paid", id=trip, cost_id=house, person=anns, edited=dict(was=0, now=900))
    ann.call("payments/record", id=trip, sender=bos, receiver=anns, amount=300)

    assert column("balance") == [-200_00, 100_00, 400_00]
    lines = [(line["sender"]["name"], line["receiver"]["name"], line["amount"]) for line in plan()]
    assert lines == [("Bo", "Ann", 100_00), ("Cy", "Ann", 400_00)], lines
