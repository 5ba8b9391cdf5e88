# Notes

## Open questions about the spec

- **Is a loss on an internal sale removed too?** A sale below book value is carried as a negative
  markup, and is netted in the report. Whether it shows an impairment is left to the tax team.
- **What if returned goods are no longer on the buyer's books?** Oldest-first may already have sold
  a shipment's units, even though the buyer sends back that very box. Such a return is refused, since
  that markup has been released. The buyer can record an internal sale back instead.
- **Does freight on a shipment survive a return?** It does. It was paid to an outsider, so it stays
  in the goods as an added cost, and only the markup is reversed.
- **Which currency?** The spec names none, so every amount is in the group's one currency.
- **Do outside customers return goods?** The spec has no such step, so there's no entry for it.

## Rules that must always hold

1. A layer's book value is its original cost plus its added costs and markups, to the cent.
2. No unit or cent appears or vanishes when goods are split, shipped or assembled, and each
   company's markup stays in that company's name.
3. Markup is released only by an outside sale or a write-off.
4. A return reverses the markup of the shipment that it came from, and no other.
5. The oldest stock goes first, and nobody uses stock that they don't have on that date.
6. The profit reported for a date is the markup in the stock held at the end of that date. Once a
   period is closed, it doesn't change.
7. An accountant changes only their own company's entries, and never sees another company's costs or
   markups.
