# Reviews

## 2027-01-09, of 3d25843

One bug, of speed. No wrong amount, lost entry or leak was found, beyond those that NOTES.md names.

### Bug: a correction under 700 back-and-forth sales runs for five minutes, and then fails

**Input.** With the helpers in test/service.py, on an empty database. The sales take 7 minutes.

    tokens = {code: add_company(code) for code in ["DE", "FR"]}
    first = ok(tokens["DE"], "POST", "/entries", entry("purchase", "2027-01-01", 500, cost=5000))["id"]
    random.seed(1)
    held = {"DE": 500, "FR": 0}
    for seller, buyer in [("DE", "FR"), ("FR", "DE")] * 350:
        units = random.randint(max(1, held[seller] // 2), held[seller])
        held[seller] -= units
        held[buyer] += units
        ok(tokens[seller], "POST", "/entries",
           entry("internal_sale", "2027-01-02", units, to=buyer, price=units * random.randint(10, 14)))
    call(tokens["DE"], "PUT", f"/entries/{first}", entry("purchase", "2027-01-01", 500, cost=4000))

Raise that helper's timeout of 300 s to see the reply.

**Right answer.** 204 within seconds, and January's profit goes from 941.00 to 1,941.00. README.md
says that an entry can be corrected until its period is closed. The journal has just 701 entries,
and a plain Python model that also keeps every shipment's markup apart works it all out in 9 s.

**What it did.** After 300 s it answered 503, "it can't be done now", and the profit stayed 941.00,
so the wrong cost stays in the report. A third company's purchase of another item got the same 503
meanwhile. README.md says to send a write again after a 503, and nothing tells the two apart, so a
client that retries would stop every company's writes for five more minutes each time.

NOTES.md warns that such a pool gets slower, and that a write stops at five minutes. It doesn't say
that the pool's entries then can't be corrected, and it gives a minute for 200,000 later entries. It
also gives half a second for the 700th sale, which took 1.6 s here.

### For the owner to decide

README.md or NOTES.md names each of these. They were tried, and could hurt a user.

1. **One accountant can stop every company's writes,** for as long as their correction takes, as
   above.
2. **A mistyped year holds goods back.** FR's sale of its 10 units, dated 9027, was accepted. Its
   sale on 2027-01-12 was then refused, and DE couldn't delete the shipment. DE is pointed to an
   entry that it can't see. Should dates far in the future be refused?
3. **A return shows the first seller a third company's freight.** DE sold FR 3 units at 150 each. FR
   sold them to US with freight of 33, and they came all the way back. DE's effect has 483.00.
4. **A return shows the seller how much the buyer had sold to outsiders.** FR sold 7 of 10 and
   returned 5. DE's `goods_back` is 300.00, or 2 units, so FR had 3 left.
5. **A shipment's buyer gets only `{"markup_reversed":0.00}`** as its effect, and so has to take its
   ledger's amounts from the entry. That's the open question in NOTES.md.
6. **A write-off blocks a full return.** FR wrote off 1 of a shipment of 10, and couldn't return 10,
   though it held 19. It could have if it had sold that unit instead.

### What was tried, and held

- Four random journals of 1,300 writes, against a new model written for this review. They had odd
  cents, both returns, exchanges, late entries, corrections, deletions and closings, with reposts of
  several batches. Refusals, effects, layers and reports agreed, as did what each accountant got.
- A fifth that began on the build before `outside_return`, and was upgraded halfway.
- The edges of dates, quantities, amounts, ids, text and paging, and unknown or repeated fields.
- A stranger, each company and the tax team on one shipment, and on the staff's routes.
- Two servers with 40 callers: one idempotency key, 19,000 sales and competing returns. Also a kill
  during a repost, reads behind one, and two admins who revoke each other at once.
- A shipment of 100,000 layers, whose correction took 19 s, and assemblies of up to 8,500 lines.
- README.md's example.

## 2027-01-09, of 83a24f6

A second look at the same code, where the first didn't go. One bug, of speed again, but on a
factory's ordinary books. No wrong amount or lost entry was found.

### Bug: under a year of assemblies, one part's price can't be corrected

**Input.** DE ships FR 300 kinds of part, and FR builds 1,000 machines a month from them. No period
has been closed yet. With the helpers in test/service.py, on an empty database, it takes 15 minutes
to record.

    de, fr = map(add_company, ["DE", "FR"])
    parts = [{"item": f"P{n}", "quantity": 1} for n in range(300)]
    def ship(item, price):
        return entry("internal_sale", "2027-01-02", 20000, item=item, to="FR", price=price)
    for part in parts:
        ok(de, "POST", "/entries", entry("purchase", "2027-01-01", 20000, item=part["item"], cost=200000))
        last = ok(de, "POST", "/entries", ship(part["item"], 240000))["id"]
    for n in range(12000):
        ok(fr, "POST", "/entries", entry("assembly", f"2027-{n // 1000 + 1:02}-15", 1, item="RIG", parts=parts))
        if n == 999:
            ok(de, "PUT", f"/entries/{last}", ship("P299", 260000))
    call(de, "PUT", f"/entries/{last}", ship("P299", 250000))

Raise that helper's timeout of 300 s to see the reply.

**Right answer.** 204, and the profit on December 31 goes from 12,020,000.00 to 12,010,000.00.
README.md says that an entry can be corrected until its period is closed. NOTES.md gives about a
minute for 200,000 later entries, and this has 12,000. A plain Python model splits every part's
layer for every machine in 5 s.

**What it did.** After 301 s it answered 503, "it may have been done, so check before you try
again". The profit stayed 12,020,000.00, so the wrong price stays in the report. A third company's
purchase got 503 meanwhile. The correction in January, under just 1,000 assemblies, took 33 s.

Unlike the last review's bug, no goods are sold back and forth, and no layer has over one markup.
NOTES.md has the limit of five minutes, but doesn't warn that assemblies reach it this soon.

### For the owner to decide

README.md or NOTES.md gives the rule behind each of the first five. All were tried.

1. **A return can keep a real purchase or shipment out of the books.** FR got 10 from DE on January
   4, sold 10 on the 6th, bought 100 on the 7th, assembled 10 on the 8th, and returned DE's 10 on the
   9th. Its late purchase of 1, dated the 2nd, was then refused with `breaks_later_entry`, though it
   only adds stock and FR held 80. So was a late shipment from US, which can't see the return. Once
   FR had deleted the return, the purchase went in, but the return was refused. Both happened, and
   the books can't hold both. This is the last review's sixth gap, reached by an innocent entry.
2. **Ordinary corrections take longer than NOTES.md says.** In a mixed journal of 120,000 entries,
   correcting the first purchase took 87 to 96 s, and every other write had to wait. A purchase that
   was 17 days late took 2 to 4 s.
3. **A seller can change or delete a shipment, and its buyer gets no record of it.** DE changed a
   price from 75 to 7,500, and then deleted the shipment. The buyer gets 404 for its history, so
   nothing tells them why their ledger no longer agrees.
4. **A seller can find out how many units its buyer has used.** US had sold 4 of a shipment of 7.
   DE's correction to 3 was refused, and to 4 was accepted. Rule 7 only covers costs and markups.
5. **A sale can't be corrected to use goods that were recorded later on its day.** US held 10, sold
   them, and then recorded that day's purchase of 10. Correcting the sale to 12 got "needs 12, with
   10 in stock on that date".
6. **A misnamed filter is ignored.** `GET /stock?period_end=2027-01-31`, with the report's name for
   the date, answers 200 with the latest stock. It listed goods that were bought in February.

### What was tried, and held

- That mixed journal, of five companies and 300 items, with assemblies and both returns. Writes and
  reads stayed quick. A correction and its undoing gave back the same stock and profit.
- Codes such as `NULL`, `1E5` and `-`, pages of one row, another caller's or list's `after`, and
  amounts with exponents, quotes or spare zeros.
- An idempotency key after a refusal, after a closing, with another body and from another account.
  A client that gave up during a repost, and sent it again, got one entry.
- 60 writers who retried behind a repost. Each write was recorded once, and reads waited up to 5 s.
- The database's connections cut during a repost. A dump and a restore, and then a database with
  another date style, time zone and default isolation level, with eight racing sellers.
- Reposts of 240 exchanges in 100,000 sales (28 s), and of 3,000 sales and returns from a shipment
  of 50,000 layers (7 s). A page of 100 assemblies of 8,000 parts, and one of 500 layers with 200
  markups each.
- Listing 200,000 layers, which took 35 s with a `date` and 4 s without.

To save time, the runs of 60,000 or more like entries were put in the journal by SQL, and then posted
by the program, through a late entry.
