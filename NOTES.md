# Notes

## Open questions about the spec

- **Is a loss on an internal sale removed too?** A sale below book value is carried as a negative
  markup, and is netted in the report. Whether it shows an impairment is left to the tax team.
- **What if returned goods are no longer on the buyer's books?** Oldest-first may already have sold
  a shipment's units, even though the buyer sends back that very box. Such a return is refused, since
  that markup has been released. The buyer can record an internal sale back instead.
- **Does freight on a shipment survive a return?** It does. It was paid to an outsider, so it stays
  in the goods as an added cost, and only the markup is reversed.
- **May a seller learn the freight on a later shipment?** If goods are sold on and then come all the
  way back by returns, that freight is in the first seller's book value, where its accountant can
  work it out. It's the one known exception to rule 7, since hiding it would break rule 1.
- **How long may one correction hold up the group?** Every company's writes wait while the entries
  that depend on it are worked out again, which takes about a minute for 200,000. Any accountant can
  cause that as often as they like, and only closing periods limits it.
- **Are the same goods sold back and forth hundreds of times, as pallets might be?** Each sale's
  markup is kept apart so that it can be returned, so such goods get slower with every trip. After
  700 sales from a pool of 500, each took half a second. Merging old markups would cure that, but
  those shipments could then no longer be returned.
- **Which currency?** The spec names none, so every amount is in the group's one currency.
- **Do outside customers return goods?** The spec has no such step, so there's no entry for it.

## Rules that must always hold

1. A layer's book value is its original cost plus its added costs and markups, to the cent.
2. No unit or cent appears or vanishes when goods are split, shipped or assembled, and each
   company's markup stays in that company's name.
3. Markup is released only by an outside sale or a write-off.
4. A return reverses the markup of the shipment that it came from, and no other.
5. The oldest stock goes first, and nobody uses stock that they don't have on that date.
6. The profit reported for a date is the markup in the stock held at the end of that date. Once a
   period is closed, it doesn't change unless the tax team reopens it.
7. An accountant changes only their own company's entries, and never sees another company's costs or
   markups, or learns them from a refusal. Both companies see a shipment's price and added cost.

## Other rules

- Goods belong to the buyer from the date of the internal sale, with no step for transit or
  acceptance. They queue there by that date, and not by how old they were at the seller.
- Entries of one day take effect in the order that they were first recorded. A correction keeps its
  entry's place.
- Returned goods get their old place in the seller's queue, behind any that are still there from the
  same layer.
- Goods can't be returned once they've been assembled. If they've been sold on within the group,
  they have to come back by a return first.
- An internal sale's price and added cost are spread evenly over its units, whatever each one cost.
- An assembly makes one layer, dated that day, with one markup for each company in its parts.
- A share is rounded to the nearest cent of a running total, and the units that stay keep the rest.
  That total runs over the original cost, the added cost and then each markup. Half a cent is
  rounded away from zero.
- An outside sale has no price, since the profit to remove doesn't depend on it.
- An entry, correction or deletion is refused if it would leave any later entry without its goods,
  even another company's.
- The report leaves out a line that comes to zero. It includes a company's markup in goods that
  have come back to it by a sale.
- An item needs no setting up. Its code means the same thing in every company. Codes of items and
  companies are 1 to 64 capital letters, digits, hyphens and underscores.
- Quantities are whole units, up to 10^12. An amount is from 0 to 9,999,999,999,999.99. A name or a
  reference has up to 200 characters, and a request up to 256 KiB.
- The journal's amounts have a quota of 10^16, and each company gets an equal share. An entry that
  would take its company over that is refused with `journal_full`, and so is a new company that
  would leave another over its share.
- A write that needs over 5 minutes or 1 GiB fails, and changes nothing. Drawing on about a million
  layers takes that much memory.
- Dates may be in the future, for entries and for closings.
- Two entries may have the same `reference`, as the lines of one invoice do.
- A write whose token was revoked or replaced while it was arriving gets 401. An entry or a closing
  that has already arrived may still finish.
