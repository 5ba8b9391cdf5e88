#!/usr/bin/env python3
"""Times a correction under a great many later entries. Its argument names the case.

It takes minutes to record them, so the gate leaves it out. To run it:

    stet build && PORT=8080 PROGRAM=tmp/main DATA=$(mktemp -d) kit/bin/with-database slow/long_corrections.py assemblies
"""
import pathlib
import random
import sys
import time
from decimal import Decimal

sys.path.insert(0, str(pathlib.Path(__file__).parent.parent / "test"))
from service import ADMIN, add_company, entry, ok, profit, record, server


def correct(token, id, body, within):
    start = time.monotonic()
    ok(token, "PUT", f"/entries/{id}", body)
    seconds = time.monotonic() - start
    print(f"The correction took {seconds:.1f} s.")
    assert seconds < within


def assemblies():
    """FR builds 12,000 machines, each from 300 kinds of DE's parts."""
    de, fr = map(add_company, ["DE", "FR"])
    parts = [{"item": f"P{number}", "quantity": 1} for number in range(300)]

    def ship(item, price):
        return entry("internal_sale", "2027-01-02", 20_000, item=item, to="FR", price=price)

    for part in parts:
        record(de, entry("purchase", "2027-01-01", 20_000, item=part["item"], cost=200_000))
        shipment = record(de, ship(part["item"], 240_000))
    for number in range(12_000):
        last = record(fr, entry("assembly", f"2027-{number // 1000 + 1:02}-15", 1, item="RIG", parts=parts))
    assert profit("2027-12-31") == 12_000_000
    assert ok(ADMIN, "GET", f"/entries/{last}/effect")["goods_out"]["book_value"] == 3600

    correct(de, shipment, ship("P299", 250_000), within=60)
    assert profit("2027-12-31") == 12_010_000
    goods = ok(ADMIN, "GET", f"/entries/{last}/effect")["goods_out"]
    assert goods["book_value"] == Decimal("3600.50")
    assert goods["breakdown"]["markups"] == [{"booked_by": "DE", "amount": Decimal("600.50")}]


def back_and_forth():
    """DE and FR take turns at 700 sales from a pool of 500 units."""
    tokens = {code: add_company(code) for code in ["DE", "FR"]}
    first = record(tokens["DE"], entry("purchase", "2027-01-01", 500, cost=5000))
    random.seed(1)
    held = {"DE": 500, "FR": 0}
    for seller, buyer in [("DE", "FR"), ("FR", "DE")] * 350:
        units = random.randint(max(1, held[seller] // 2), held[seller])
        held[seller] -= units
        held[buyer] += units
        record(tokens[seller], entry("internal_sale", "2027-01-02", units, to=buyer, price=units * random.randint(10, 14)))
    assert profit("2027-01-31") == 941

    correct(tokens["DE"], first, entry("purchase", "2027-01-01", 500, cost=4000), within=120)
    assert profit("2027-01-31") == 1941


with server():
    {case.__name__: case for case in [assemblies, back_and_forth]}[sys.argv[1]]()
