#!/usr/bin/env python3
"""Posts entries again that each write a great deal. It takes minutes, so the gate leaves it out.

    stet build && PORT=8080 PROGRAM=tmp/main DATA=$(mktemp -d) kit/bin/with-database slow/wide_reposts.py
"""
import pathlib
import sys

sys.path.insert(0, str(pathlib.Path(__file__).parent.parent / "test"))
from service import add_company, entry, ok, profit, server


def record(token, *args, **more):
    return ok(token, "POST", "/entries", entry(*args, **more))["id"]


def pallets_go_back_and_forth():
    """Each sale adds a markup to every layer that it moves."""
    pallets, trips = 300, 125
    de, fr, us = map(add_company, ["DE", "FR", "US"])
    mistake = record(de, "purchase", "2027-01-01", pallets, cost=10 * pallets)
    for _ in range(pallets):
        record(de, "purchase", "2027-01-02", 1, cost=8)
    record(de, "internal_sale", "2027-01-03", pallets, to="FR", price=12 * pallets)
    for _ in range(trips):
        record(fr, "internal_sale", "2027-01-04", pallets, to="US", price=13 * pallets)
        record(us, "internal_sale", "2027-01-04", pallets, to="FR", price=11 * pallets)
    assert profit("2027-01-31") == (11 - 10) * pallets

    # Those sales are then of the other pallets, which are a layer each.
    ok(de, "DELETE", f"/entries/{mistake}")
    assert profit("2027-01-31") == (11 - 8) * pallets


with server():
    pallets_go_back_and_forth()
