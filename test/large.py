#!/usr/bin/env python3
"""Runs long queues, long chains and the largest requests through the built program.

An argument sets the number of layers, to time a larger run by hand.
"""
import contextlib
import sys
import time
from decimal import Decimal

from service import ADMIN, add_company, call, entry, ok, profit, record, server

LAYERS = int(sys.argv[1]) if sys.argv[1:] else 400
PARTS = 1000


@contextlib.contextmanager
def timed(what):
    start = time.monotonic()
    yield
    print(f"{time.monotonic() - start:7.2f} s  {what}", flush=True)


def check_reposts_alike(token, purchase, first, last):
    """Changes the cost of `purchase`, whose id is `first`, and changes it back."""

    def books():
        stock = ok(ADMIN, "GET", f"/stock?item={purchase['item']}")
        assert not stock.get("next")
        return stock, [ok(ADMIN, "GET", f"/entries/{id}/effect") for id in range(first, last + 1)]

    before = books()
    ok(token, "PUT", f"/entries/{first}", {**purchase, "cost": 7})
    assert books() != before
    ok(token, "PUT", f"/entries/{first}", purchase)
    assert books() == before


def long_queues(de, fr, us):
    """Long queues are drawn on, posted again, listed and emptied."""
    with timed(f"{LAYERS} purchases"):
        for _ in range(LAYERS):
            record(de, entry("purchase", "2027-01-10", 2, cost=20))
    with timed("one shipment of all of those layers"):
        record(de, entry("internal_sale", "2027-01-11", 2 * LAYERS, to="FR", price=30 * LAYERS))
    with timed(f"{LAYERS} shipments from the front of that queue"):
        for _ in range(LAYERS):
            record(fr, entry("internal_sale", "2027-01-12", 1, to="US", price=16))
    with timed("the report"):
        assert profit("2027-01-31") == 11 * LAYERS
    with timed("a late purchase that all of those entries follow"):
        record(de, entry("purchase", "2027-01-01", 1, cost=3))
    assert profit("2027-01-31") == 11 * LAYERS + 7
    with timed("a page of stock, and one of entries"):
        assert len(ok(ADMIN, "GET", "/stock?date=2027-01-31")["items"]) == 500
        assert len(ok(us, "GET", "/entries")["items"]) == 100
    with timed("two sales that empty the queues"):
        record(us, entry("outside_sale", "2027-02-01", LAYERS))
        record(fr, entry("outside_sale", "2027-02-01", LAYERS))
    assert profit("2027-02-01") == 0


def reposts_in_several_batches(de, fr):
    """Entries that were posted one at a time come out the same when they're posted again in batches.

    Most returns are of a shipment in another batch, from the back of the queue.
    """
    hoses = entry("purchase", "2027-02-10", 1000, item="HOSE", cost=100.01)
    first = record(de, hoses)
    shipments = [
        record(de, entry("internal_sale", "2027-02-11", 3, item="HOSE", to="FR", price=(at * 7 + 1) / 100))
        for at in range(280)
    ]
    for shipment in reversed(shipments[100:]):
        record(fr, entry("internal_return", "2027-02-12", 1, item="HOSE", to="DE", shipment=shipment))
        last = record(fr, entry("outside_sale", "2027-02-12", 1, item="HOSE"))
    check_reposts_alike(de, hoses, first, last)
    record(fr, entry("write_off", "2027-02-13", 280 * 3 - 180 * 2, item="HOSE"))
    assert profit("2027-02-13") == 0


def reposts_saved_partway(de, fr):
    """Entries come out the same when they write enough to be saved partway through a batch."""
    crates = entry("purchase", "2027-02-20", 2, item="CRATE", cost=20.01)
    first = record(de, crates)
    for at in range(99):
        record(de, entry("purchase", "2027-02-20", 2, item="CRATE", cost=at))
    for _ in range(40):
        record(de, entry("internal_sale", "2027-02-21", 200, item="CRATE", to="FR", price=2000.03))
        shipment = record(fr, entry("internal_sale", "2027-02-21", 200, item="CRATE", to="DE", price=1900.07))
    last = record(de, entry("internal_return", "2027-02-22", 101, item="CRATE", to="FR", shipment=shipment))
    check_reposts_alike(de, crates, first, last)
    record(de, entry("write_off", "2027-02-23", 99, item="CRATE"))
    record(fr, entry("write_off", "2027-02-23", 101, item="CRATE"))
    assert profit("2027-02-23") == 0


def returns_out_of_many_sales(de, fr):
    """Returns come out the same when their sales are in other batches.

    One exchange reaches hundreds of sales, and one outside return hundreds of layers.
    """
    valves = entry("purchase", "2027-02-24", 3 * LAYERS, item="VALVE", cost=1000.01)
    first = record(de, valves)
    shipment = record(de, entry("internal_sale", "2027-02-24", 3 * LAYERS, item="VALVE", to="FR", price=2000.03))
    sales = [record(fr, entry("outside_sale", "2027-02-25", 3, item="VALVE")) for _ in range(LAYERS)]
    for at in range(100):
        record(fr, entry("purchase", "2027-02-25", LAYERS, item="VALVE", cost=at + 0.07))
    for sale in reversed(sales[-150:]):
        record(fr, entry("outside_return", "2027-02-26", 1, item="VALVE", sale=sale))
        record(fr, entry("write_off", "2027-02-26", 1, item="VALVE"))
        record(fr, entry("internal_return", "2027-02-26", 1, item="VALVE", to="DE", shipment=shipment))
    rest = 3 * LAYERS - 2 * 150
    with timed("an exchange in most of those sales"):
        record(fr, entry("internal_return", "2027-02-27", rest, item="VALVE", to="DE", shipment=shipment))
    sale = record(de, entry("outside_sale", "2027-02-27", rest + 150, item="VALVE"))
    with timed("an outside return of all of those layers"):
        back = record(de, entry("outside_return", "2027-02-27", rest + 150, item="VALVE", sale=sale))
    assert ok(ADMIN, "GET", f"/entries/{back}/effect")["goods_back"] == ok(ADMIN, "GET", f"/entries/{sale}/effect")["goods_out"]
    last = record(de, entry("write_off", "2027-02-27", rest + 100, item="VALVE"))
    check_reposts_alike(de, valves, first, last)
    assert profit("2027-02-27") == 0


def largest_amounts(de, fr, us):
    """The largest amounts and quantities, in an assembly of many parts with the longest codes.

    The parts use up most of each company's share of the quota.
    """
    most, units = 9_999_999_999_999.99, 10**12
    codes = [f"{number:064}" for number in range(PARTS - 3)]
    for at, code in enumerate(codes):
        buyer = [fr, us, de][at % 3]
        record(buyer, entry("purchase", "2027-03-01", units, item=code, cost=most))
        if buyer != de:
            record(buyer, entry("internal_sale", "2027-03-01", units, item=code, to="DE", price=0))
    with timed(f"an assembly of {len(codes)} parts"):
        parts = [{"item": code, "quantity": units} for code in codes]
        record(de, entry("assembly", "2027-03-02", units, item="RIG", parts=parts, added_cost=most))
    shipment = record(de, entry("internal_sale", "2027-03-03", units, item="RIG", to="FR", price=0))
    with timed("the effect of shipping it, for each company"):
        assert ok(de, "GET", f"/entries/{shipment}/effect") == {
            "goods_out": {"book_value": Decimal(str(most)) * (len(codes) // 3 + 1)},
            "markup_booked": -Decimal(str(most)) * (len(codes) // 3 + 1),
            "markup_reversed": 0,
        }
        assert ok(fr, "GET", f"/entries/{shipment}/effect") == {"markup_reversed": 0}
    sale = record(fr, entry("outside_sale", "2027-03-04", units // 2, item="RIG"))
    assert profit("2027-03-04") == -Decimal(str(most)) * (len(codes) + 1) / 2
    record(fr, entry("outside_return", "2027-03-05", units // 2, item="RIG", sale=sale))
    assert profit("2027-03-05") == profit("2027-03-03")
    status, reply = call(de, "POST", "/entries", entry("purchase", "2027-03-05", 1, cost=most, added_cost=most))
    assert (status, reply["code"]) == (409, "journal_full")


def main():
    with server():
        de, fr, us = map(add_company, ["DE", "FR", "US"])
        ok(ADMIN, "PUT", "/closed-periods/2026-12-31")  # so that the database's rules have work to do

        # The scenes share one database, so each but the last ends with no profit in stock.
        long_queues(de, fr, us)
        reposts_in_several_batches(de, fr)
        reposts_saved_partway(de, fr)
        returns_out_of_many_sales(de, fr)
        largest_amounts(de, fr, us)


main()
