#!/usr/bin/env python3
"""Checks that posting entries again takes little memory, however much they write between them.

It takes minutes, so the gate leaves it out. To run it:

    stet build && PORT=8080 PROGRAM=tmp/main DATA=$(mktemp -d) kit/bin/with-database slow/wide_reposts.py
"""
import pathlib
import re
import sys

sys.path.insert(0, str(pathlib.Path(__file__).parent.parent / "test"))
from service import add_company, entry, ok, profit, record, server


def pallets_go_back_and_forth():
    """Each sale adds a markup to every layer that it moves."""
    pallets, trips = 300, 125
    mistake = record(de, entry("purchase", "2027-01-01", pallets, cost=10 * pallets))
    for _ in range(pallets):
        record(de, entry("purchase", "2027-01-02", 1, cost=8))
    record(de, entry("internal_sale", "2027-01-03", pallets, to="FR", price=12 * pallets))
    for _ in range(trips):
        record(fr, entry("internal_sale", "2027-01-04", pallets, to="US", price=13 * pallets))
        record(us, entry("internal_sale", "2027-01-04", pallets, to="FR", price=11 * pallets))
    assert profit("2027-01-31") == (11 - 10) * pallets

    # Those sales are then of the other pallets, which are a layer each.
    ok(de, "DELETE", f"/entries/{mistake}")
    assert profit("2027-01-31") == (11 - 8) * pallets


def machines_have_many_parts():
    """Each assembly leaves a new remainder of every part's layer."""
    machines, parts = 250, [{"item": f"P{number}", "quantity": 1} for number in range(2000)]
    for part in parts:
        last = record(de, entry("purchase", "2027-02-01", machines, item=part["item"], cost=machines))
        record(de, entry("internal_sale", "2027-02-02", machines, item=part["item"], to="US", price=2 * machines))
    for _ in range(machines):
        record(us, entry("assembly", "2027-02-03", 1, item="RIG", parts=parts))

    before = profit("2027-02-28")
    ok(de, "PUT", f"/entries/{last}", entry("purchase", "2027-02-01", machines, item=parts[-1]["item"], cost=0))
    assert profit("2027-02-28") == before + machines


def peak_mib(process):
    status = pathlib.Path(f"/proc/{process.pid}/status").read_text()
    return int(re.search(r"VmHWM:\s*(\d+)", status)[1]) // 1024


with server() as process:
    de, fr, us = map(add_company, ["DE", "FR", "US"])
    for case in [machines_have_many_parts, pallets_go_back_and_forth]:
        case()
        print(f"{peak_mib(process):5} MiB at most, after {case.__name__}", flush=True)
        assert peak_mib(process) < 300
