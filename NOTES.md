# Notes

## Rules that must always hold

1. A layer's book value is its original cost plus its added costs and markups, to the cent.
2. No unit or cent appears or vanishes, and each company's markup stays in that company's name. A
   unit comes back from a sale at most once, with just the costs and markups that it left with. So
   on every date, a company's markup booked, less that reversed, equals its markup in stock, in
   goods written off and in goods still with outside customers, to the cent.
3. Markup is released only by an outside sale or a write-off. What a sale takes in an exchange counts
   as released by that sale.
4. An internal return reverses the markup of its own shipment and no other, however late it comes.
5. The oldest stock goes first, and nobody uses stock that they don't have on that date.
6. The profit reported for a date is the markup in the stock held at the end of that date, so a
   return changes no stock or report for a date before its own. Once a period is closed, its profit
   doesn't change unless the tax team reopens it.
7. An accountant changes only their own company's entries, and never sees another company's costs or
   markups, or learns them from a refusal. Both companies see a shipment's price and added cost.
   The one exception is the freight on goods that come back, below.
8. The tax team and the admin get all of every effect. An accountant gets each amount as they do, to
   the cent, or else it's left out. It's never sent as zero instead.
9. However a correction is worked out, every stock, effect and report is, to the cent, what
   recording the corrected entries in order would give. That includes books that an older build
   wrote.
10. A write that's refused, or that fails, changes nothing.

## Other rules

These are the ones that neither SPEC.md nor README.md gives.

### Order

- Goods belong to the buyer from the date of the internal sale, with no step for transit or
  acceptance. They queue there by that date, and not by how old they were at the seller.
- Entries of one day take effect in the order that they were first recorded. A correction keeps its
  entry's place, so it can't use goods that were recorded later on that day.
- Returned goods queue behind any that are still there from the same layer. Parts of one layer that
  come back in one entry queue in the order that they come back.

### Amounts

- Every amount is in the group's one currency.
- A sale below book value is carried as a negative markup, and is netted in the report.
- An assembly makes one layer, dated that day, with one markup for each company in its parts.
- A share is rounded to the nearest cent of a running total, and the units that stay, in stock or
  sold, keep the rest. That total runs over the original cost, the added cost and then each markup.
  Half a cent is rounded away from zero.
- The report leaves out a line that comes to zero. It includes a company's markup in goods that
  have come back to it by a sale.

### What one company learns of another

- Freight on a shipment survives a return, as an added cost. So if goods are sold on and then come
  all the way back, the first seller can work out the later freight from its book value, or from the
  return's effect.
- A seller can tell from a return's `goods_back` how many of its units had been sold to outsiders,
  and from which corrections are refused, how many of a shipment's units the buyer has used.
- A buyer gets no record when a seller corrects or deletes a shipment.

### Requests

- An item needs no setting up. Its code means the same thing in every company. Codes of items and
  companies are 1 to 64 capital letters, digits, hyphens and underscores.
- Quantities are whole units, up to 10^12. An amount is from 0 to 9,999,999,999,999.99. A name or a
  reference has up to 200 characters, and a request up to 256 KiB.
- Two entries may have the same `reference`, as the lines of one invoice do.
- The journal's amounts have a quota of 10^16, and each company gets an equal share. An entry that
  would take its company over that is refused with `journal_full`, and so is a new company that
  would leave another over its share.
- A correction's new date is held to the 366 days even if it's the date that the entry already has.
- A write whose token was revoked or replaced while it was arriving gets 401. An entry or a closing
  that has already arrived may still finish.

### Speed and memory

- Years of earlier sales don't slow the return of recent goods.
- Each shipment's markup stays apart, so goods that are sold back and forth get slower with every
  trip. After 700 sales from a pool of 500, the next took 0.4 s, and after 1,500 it took 1.3 s.
- Drawing on about a million layers takes the 1 GiB that a write may use. An exchange in 100,000
  sales took half of it.
