#!/usr/bin/env python3
"""Races two real copies of the server on one database."""
from collections import Counter
from concurrent.futures import ThreadPoolExecutor

from service import ADMIN, PORT, add_company, call, entry, ok, profit, record, server

with server(PORT), server(PORT + 1):
    de, fr = add_company("DE"), add_company("FR")
    record(de, entry("purchase", "2027-01-20", 30, cost=3000))
    record(de, entry("internal_sale", "2027-01-21", 30, to="FR", price=4500))

    # FR tries to sell 40 of its 30 pumps, while DE records 20 older and cheaper ones.
    sale = (fr, entry("outside_sale", "2027-02-01", 1))
    late_purchase = (de, entry("purchase", "2027-01-10", 1, cost=90))
    requests = [sale, sale, late_purchase] * 20

    def send(at):
        token, body = requests[at]
        return body["type"], call(token, "POST", "/entries", body, PORT + at % 2)[0]

    with ThreadPoolExecutor(12) as pool:
        outcomes = Counter(pool.map(send, range(len(requests))))

    assert outcomes == {("outside_sale", 201): 30, ("outside_sale", 409): 10, ("purchase", 201): 20}, outcomes
    assert profit("2027-01-31") == 4500 - 20 * 90 - 10 * 100
    assert profit("2027-02-01") == 0
    assert [(layer["quantity"], layer["book_value"]) for layer in ok(de, "GET", "/stock")["items"]] == [(20, 2000)]

    # One server closes a day, while both are sent shipments for it.
    record(de, entry("purchase", "2027-02-28", 1000, item="HOSE", cost=1000))
    shipped = 0
    for day in (f"2027-03-{number:02}" for number in range(1, 25)):

        def race(at):
            if at == int(day[-2:]) % 8:
                ok(ADMIN, "PUT", f"/closed-periods/{day}")
                return "closed", profit(day)
            body = entry("internal_sale", day, 1, item="HOSE", to="FR", price=2)
            status, reply = call(de, "POST", "/entries", body, PORT + at % 2)
            assert status == 201 or (status, reply["code"]) == (409, "period_closed"), reply
            return status, None

        with ThreadPoolExecutor(4) as pool:
            results = list(pool.map(race, range(8)))

        shipped += results.count((201, None))
        assert dict(results)["closed"] == profit(day) == shipped, (day, results)
