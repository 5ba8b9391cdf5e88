# Reviews

## 2027-01-09, of 3d25843

One bug, of speed. No wrong amount, lost entry or leak was found, beyond those that NOTES.md names.

### Bug: a correction under 700 back-and-forth sales runs for five minutes, and then fails

**Input.** With the helpers in test/service.py, on an empty database. The sales take 7 minutes.

    tokens = {code: add_company(code) for code in ["DE", "FR"]}
    first = ok(tokens["DE"], "POST", "/entries", entry("purchase", "2027-01-01", 500, cost=5000))["id"]
    random.seed(1)
    held = {"DE": 500, "FR": 0}
    for seller, buyer in [("DE", "FR"), ("FR", "DE")] * 350:
        units = random.randint(max(1, held[seller] // 2), held[seller])
        held[seller] -= units
        held[buyer] += units
        ok(tokens[seller], "POST", "/entries",
           entry("internal_sale", "2027-01-02", units, to=buyer, price=units * random.randint(10, 14)))
    call(tokens["DE"], "PUT", f"/entries/{first}", entry("purchase", "2027-01-01", 500, cost=4000))

Raise that helper's timeout of 300 s to see the reply.

**Right answer.** 204 within seconds, and January's profit goes from 941.00 to 1,941.00. README.md
says that an entry can be corrected until its period is closed. The journal has just 701 entries,
and a plain Python model that also keeps every shipment's markup apart works it all out in 9 s.

**What it did.** After 300 s it answered 503, "it can't be done now", and the profit stayed 941.00,
so the wrong cost stays in the report. A third company's purchase of another item got the same 503
meanwhile. README.md says to send a write again after a 503, and nothing tells the two apart, so a
client that retries would stop every company's writes for five more minutes each time.

NOTES.md warns that such a pool gets slower, and that a write stops at five minutes. It doesn't say
that the pool's entries then can't be corrected, and it gives a minute for 200,000 later entries. It
also gives half a second for the 700th sale, which took 1.6 s here.

### For the owner to decide

README.md or NOTES.md names each of these. They were tried, and could hurt a user.

1. **One accountant can stop every company's writes,** for as long as their correction takes, as
   above.
2. **A mistyped year holds goods back.** FR's sale of its 10 units, dated 9027, was accepted. Its
   sale on 2027-01-12 was then refused, and DE couldn't delete the shipment. DE is pointed to an
   entry that it can't see. Should dates far in the future be refused?
3. **A return shows the first seller a third company's freight.** DE sold FR 3 units at 150 each. FR
   sold them to US with freight of 33, and they came all the way back. DE's effect has 483.00.
4. **A return shows the seller how much the buyer had sold to outsiders.** FR sold 7 of 10 and
   returned 5. DE's `goods_back` is 300.00, or 2 units, so FR had 3 left.
5. **A shipment's buyer gets only `{"markup_reversed":0.00}`** as its effect, and so has to take its
   ledger's amounts from the entry. That's the open question in NOTES.md.
6. **A write-off blocks a full return.** FR wrote off 1 of a shipment of 10, and couldn't return 10,
   though it held 19. It could have if it had sold that unit instead.

### What was tried, and held

- Four random journals of 1,300 writes, against a new model written for this review. They had odd
  cents, both returns, exchanges, late entries, corrections, deletions and closings, with reposts of
  several batches. Refusals, effects, layers and reports agreed, as did what each accountant got.
- A fifth that began on the build before `outside_return`, and was upgraded halfway.
- The edges of dates, quantities, amounts, ids, text and paging, and unknown or repeated fields.
- A stranger, each company and the tax team on one shipment, and on the staff's routes.
- Two servers with 40 callers: one idempotency key, 19,000 sales and competing returns. Also a kill
  during a repost, reads behind one, and two admins who revoke each other at once.
- A shipment of 100,000 layers, whose correction took 19 s, and assemblies of up to 8,500 lines.
- README.md's example.
