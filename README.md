# Profit Still on the Shelf

When one company in a group sells goods to another at a markup, the group has earned nothing until
an outsider buys them. This HTTP service finds how much of that markup is still in stock, so that
the tax team can take it out of the group's profit at the end of a period.

Each company's accountant records what happens to its goods, as entries: purchases, sales, returns,
assemblies and write-offs. The service carries the original cost and each company's markup through
every step, using the oldest stock first. It keeps them in layers, and a layer is a batch of units
that came into a company's stock together.

The arithmetic of one entry is proved. Saving it, working out corrections and adding up the report
are only tested. [The last section](#whats-proved-and-what-isnt) has the details.

## Running it

You need Stet, and Postgres 14 or later, and the example needs curl and jq. These lines build the
server, start it on a development database, and wait until it's ready:

    stet build
    export ADMIN_TOKEN=$(openssl rand -hex 16)
    kit/bin/with-database tmp/main > server.log 2>&1 &
    curl -s -o /dev/null --retry 60 --retry-delay 1 --retry-all-errors -f 127.0.0.1:8080/healthz

If it doesn't start, server.log says why. `kill $!` stops it, and the books are kept for the next
start. To begin with empty ones, set `DATA` to a new folder.

To use your own database, set `DATABASE_URL` and run the program by itself. It creates its own
tables, and any number of copies can share them. It listens on `HOST` and `PORT`, which are
127.0.0.1 and 8080 by default. If it's called by a domain name, list that in `HOSTS`.

To upgrade, stop all copies of the older build first, since they may misread what this one saves. A
build that would misread it won't start on that database again. If the older build has no
`outside_return`, the first start works out the goods of its earlier sales, which took 7 seconds for
300,000.

## An example

Paste this into the same shell, while the books are still empty. First the admin adds two companies
with an accountant each, and an account for the tax team:

    api() { curl -sS -w '\n' -H "Authorization: Bearer $1" -X "$2" "127.0.0.1:8080$3" --json "$4"; }
    account() {
      id=$(api $ADMIN_TOKEN POST /accounts "$1" | jq .id)
      api $ADMIN_TOKEN POST /accounts/$id/token | jq -r .token
    }
    api $ADMIN_TOKEN PUT /companies/DE '{"name":"Pumpen GmbH"}'
    api $ADMIN_TOKEN PUT /companies/FR '{"name":"Pompes SA"}'
    DE=$(account '{"name":"Anna","role":"accountant","company":"DE"}')
    FR=$(account '{"name":"Luc","role":"accountant","company":"FR"}')
    TAX=$(account '{"name":"Tom","role":"tax"}')

DE buys ten pumps for 1,000 and sells them to FR for 1,500. FR sells four to an outsider. Then the
tax team asks for January's report:

    api $DE POST /entries '{"type":"purchase","date":"2027-01-04","item":"PUMP","quantity":10,"cost":1000}'
    api $DE POST /entries '{"type":"internal_sale","date":"2027-01-05","item":"PUMP","quantity":10,"to":"FR","price":1500}'
    api $FR POST /entries '{"type":"outside_sale","date":"2027-01-20","item":"PUMP","quantity":4}'
    api $TAX GET '/profit-in-stock?period_end=2027-01-31'

Each entry's reply has its id. The report says that 300 of DE's markup is still on FR's shelf:

    {"id":1}
    {"id":2}
    {"id":3}
    {"period_end":"2027-01-31","is_closed":false,"total":300.00,"booked_by":{"DE":300.00},"held_by":{"FR":300.00},"lines":[{"booked_by":"DE","held_by":"FR","profit":300.00}]}

The tax team closes January, so that this figure can't change. FR then tries to record a late sale:

    api $TAX PUT /closed-periods/2027-01-31
    api $FR POST /entries '{"type":"outside_sale","date":"2027-01-25","item":"PUMP","quantity":1}'
    api $TAX GET '/profit-in-stock?period_end=2027-01-31'

The sale is refused, and the report has the same figures:

    {"error":"the entry is in a closed period","code":"period_closed"}
    {"period_end":"2027-01-31","is_closed":true,"total":300.00,"booked_by":{"DE":300.00},"held_by":{"FR":300.00},"lines":[{"booked_by":"DE","held_by":"FR","profit":300.00}]}

## The API

### Accounts and routes

Send a token as `Authorization: Bearer …`. An account's role is `accountant` (of one company), `tax`
or `admin`. The admin may do all that the tax team may.

| Route | Who | What it does |
|-|-|-|
| `POST /entries` | Accountant | Records an entry for their company, and returns its `id` |
| `PUT /entries/:id`, `DELETE /entries/:id` | Accountant | Corrects or deletes one of their company's entries |
| `GET /entries?company=&from=&through=`, `GET /entries/:id` | All | An accountant sees their company's, and those that send it goods |
| `GET /entries/:id/history` | All | Every version, and who made it. An accountant sees their company's |
| `GET /stock?date=&company=&item=` | All | Layers, in the order they'll be used. With no `date`, it counts future entries too. An accountant sees their company's, without the `breakdown` into costs and markups |
| `GET /profit-in-stock?period_end=` | Tax | The profit to remove at the end of that day |
| `GET /entries/:id/effect` | All | The markup that an entry booked or reversed, and the goods it took out. For an outside sale or a write-off, their markups are what it released. [Effects](#effects) says who gets which amounts |
| `PUT /closed-periods/:period_end`, `DELETE …` | Tax | Closes every date through that one, or reopens the latest period |
| `GET /closed-periods`, `GET /companies` | All | Lists them |
| `PUT /companies/:code` | Admin | Adds or renames a company: `{"name"}` |
| `GET /accounts`, `POST /accounts` | Admin | Lists accounts, or adds one: `{"name", "role", "company"}` |
| `POST /accounts/:id/token`, `DELETE …` | Admin | Replaces an account's token, or revokes it. Account 1's is `ADMIN_TOKEN`, so change that setting instead |
| `GET /healthz` | Anyone | Says whether the server is ready. It doesn't check the database |

### Entries

Every entry has a `type`, a `date`, an `item`, a `quantity` and an optional `reference`. Amounts are
for the whole quantity, and have at most two decimal places. `added_cost` is optional, and is for
freight, duty or labor. An outside sale has no price, since the profit to remove doesn't depend on
it.

| `type` | Other fields | Recorded by |
|-|-|-|
| `purchase` | `cost`, `added_cost` | The buyer |
| `internal_sale` | `to`, `price`, `added_cost` | The seller |
| `internal_return` | `to`, and `shipment`, which is the internal sale's id | The company that sends the goods back |
| `assembly` | `parts`, as in `[{"item":"MOTOR","quantity":2}]`, and `added_cost` | The maker. `item` and `quantity` are what's made |
| `outside_sale`, `write_off` | None | The holder |
| `outside_return` | `sale`, which is the outside sale's id | The company that made the sale |

### Returns

An outside return brings goods back from a customer. They're the last units that its sale took, with
the costs and markups that they left with, and its effect has them as `goods_back`. The sale has to
be an earlier outside sale of that item by that company, and may be in a closed period. From the
return's date the goods can be used again, or go back against their shipment.

An internal return sends goods back to the company that shipped them, and reverses that shipment's
markup. It first takes the shipment's units in stock. For any more it makes an exchange: it takes
them back out of the buyer's outside sales, the latest sale first, and within a sale the last taken
first. Each of those sales in turn takes as many of the buyer's oldest other units instead, which
are then the last that it took. The return's effect then has `goods_back`, for what came out of the
sales, and `goods_exchanged`, for what they took instead.

After either kind, the goods get their old place in the queue. A sale's own effect stays as it was,
whatever comes back out of it.

**Units that were written off, assembled or sold on within the group can't be returned or
exchanged,** though those that were sold on can come back by a return of their own first. If too few
of the shipment's units are left, or the buyer holds too few in all, the return is `not_returnable`.

### When a return blocks a late entry

A recorded return can keep a true purchase or shipment out of the books. Goods that are recorded
late go ahead of newer ones, and that may put one of the returned units into an assembly or a
write-off. The late entry then gets `breaks_later_entry`, even if it's a third company's. To get
round that, the company that recorded the return corrects it to the units that can be returned, and
records the rest as an internal sale back to the seller. That sale books a markup of its own, and
doesn't reverse the seller's.

### Effects

An entry's effect is what it did: the goods that it took out, and the markup that it booked or
reversed.

An accountant can read the effect of any entry that they can see, even in a closed period, and gets
404 for any other. It's as the books stand now, so a late entry or a correction may change it. They
get the tax team's amounts, but goods have only a `book_value`, with no `breakdown`. In the example,
FR's sale has:

    {"goods_out":{"book_value":600.00},"markup_booked":0.00,"markup_reversed":0.00}

Between two companies, an amount that would show the other's costs or markups is left out:

| Entry | Accountant | Gets | Doesn't get |
|-|-|-|-|
| `internal_sale` | The seller's | `goods_out`, `markup_booked`, `markup_reversed` (0) | |
| `internal_sale` | The buyer's | `markup_reversed` (0). Their ledger needs the entry's own `price` and `added_cost` | `goods_out`, `markup_booked` |
| `internal_return` | The seller's | `goods_out`, `markup_booked` (0), `markup_reversed`, any `goods_back` | `goods_exchanged`, even if it supplied those goods too |
| `internal_return` | The buyer's | `goods_out`, `markup_booked` (0), any `goods_back` and `goods_exchanged` | `markup_reversed` |

A return's goods are at the buyer's book value, so the seller's stock gains `goods_out` less
`markup_reversed`.

### Late entries and corrections

Entries can be recorded late, corrected and deleted, until their period is closed. The later ones
that depend on them are worked out again, which [can take a while](#how-long-a-correction-takes). If
that would leave any of those without its goods, even another company's, the write is refused with
`breaks_later_entry`.

### Dates

An entry, a correction or a closing that's dated more than 366 days after today, in UTC, gets 400,
with `date` or `period_end` as its `field`. One that's already recorded still counts, and can be
deleted, corrected to an allowed date, or reopened. Reads may ask for any date.

### Paging and query names

A list has `items`, and a `next` to pass as `?after=`, and `?limit=` makes its pages shorter. Every
route but `/healthz` refuses a query name that it doesn't take, as it does an unknown field in a
body. That's a 400, with the `code` `unknown_name` and that name as its `field`.

### Errors

An error is `{"error": "…"}`, and an entry's 409 has one of these as its `code`: `not_enough_stock`,
`not_returnable`, `breaks_later_entry`, `period_closed` or `journal_full`. NOTES.md has the limits
behind the last. A `breaks_later_entry` gives the later entry's id, its type and the company that
recorded it, and nothing else about it:

    entry 6 (internal_return, recorded by FR) would be left without its goods

A 503 may or may not be worth sending again, as [the advice below](#what-to-do-about-a-503) says.

## How long a correction takes

A write that needs over five minutes fails with 503, and changes nothing. These times were measured
on four cores, with Postgres 15 on the same machine. A deletion or a late entry takes about as long.
The sizes in the last column are worked out from them, and are smaller on a slower machine.

| What's changed | The entries after it | It took | It fails from about |
|-|-|-|-|
| The first purchase | 120,000 of mixed kinds, for five companies and 300 items | 50 to 60 s | 600,000 entries |
| One part's price | 12,000 assemblies of 300 parts | 15 to 21 s | 170,000 assemblies |
| All 300 parts, by a late assembly | The same | 221 s | 16,000 assemblies |
| The cost of a pool of 500 units | 700 sales back and forth | 41 to 51 s | 1,500 sales, at which it did fail |

Writers take turns, so every company's writes wait meanwhile, and get 503 too. Any accountant can
cause that, and only closing periods limits it.

### What to do about a 503

Both kinds of 503 may have the same words and headers, so **tell them apart by how long the reply
took:**
- **After seconds,** usually five, the write was waiting for its turn or for the database. Send it
  again, with the same `Idempotency-Key` header each time, so that a retry by the same account
  within a day can't record an entry twice.
- **After five minutes,** the write itself was too large. Don't send it again: it will only fail
  again, and stop everyone's writes for another five minutes. Read the entry back, in case it was
  saved at the last moment. Otherwise it needs a faster database, or fewer entries after it.

So have a client wait for over five minutes before it gives up. A write that needs over 1 GiB gets
500, and will fail again too.

## What's proved, and what isn't

A rule that's proved holds for every input, and `stet prove` checks the proofs. One that's only
tested held in the cases that `stet test --scripts` tries.

To post an entry is to work out what it does to the goods. A stock is what one company holds of one
item.

### Posting one entry

These rules are proved. Loading the right layers beforehand, saving the result and adding up the
report are only tested.
- A layer's book value is its original cost plus its added costs and markups, to the cent.
- Each stock gains and loses just the units that the entry names, and other stocks are left alone.
  The goods' costs and markups leave the company that records the entry, and reach the one that gets
  the goods, with each markup in its own company's name. No cent appears or vanishes.
- An entry is refused for lack of goods in these cases, and in no others:
  - Its company holds fewer units than it takes.
  - It's an internal return, and too few of its shipment's units are in stock or sold to outsiders.
  - It's an outside return of more units than that sale's customer still has.
- Except in a return, goods join a stock's queue by the entry's date, and the oldest units go first.
  For an assembly that uses the very item it makes, that's only tested.
- A purchase or an assembly changes no company's markup. An internal sale changes only the seller's,
  by the price less the goods' book value. An internal return with no exchange changes only the
  seller's too. So only an outside sale or a write-off releases markup, and it releases just what's
  in the goods that it takes. Goods that a sale takes in an exchange count as that sale's.
- Every entry keeps a company's markup booked, less that reversed, equal to its markup in stock, in
  goods written off and in goods still with outside customers.
- An internal return takes only goods that came by the shipment it names, those in stock first, and
  takes all of that shipment's markup off them. Their costs stay in stock, and every other
  shipment's markup stays in stock or with the buyer's customers.
- An outside return takes just its quantity out of the sale that it names, and an exchange leaves
  every sale with as many units as it had. The stock gains just the costs and markups that the sales
  lose, so nothing comes back twice.

### Single steps within posting

These rules are proved of each step by itself. It's only tested that the step is given the right
goods, and that its answer is used unchanged.
- A layer that's partly used has each cost and markup shared within a cent of its exact proportion,
  and rounding never turns a profit into a loss or the reverse.
- A shipment's price and added cost are spread evenly over its units. The buyer's book values, then
  and after a split, don't depend on the seller's costs or markups.
- Returned goods get their old place in the queue.
- Sold goods come back from the latest sale first, and within a sale the last taken first. Each is a
  layer that was sold, or a share of one. That goes by the order that was noted when they were sold,
  and noting it correctly is only tested.
- In an exchange, the sales get the buyer's oldest stock. Which sale gets which of it is only tested.

### Packing a layer's markups

A long list of markups is saved packed, and these rules are proved of that. Their trip through JSON
and the database is only tested.
- They unpack just as they were, so each shipment's markup stays apart.
- What's left for the database to read has the same total for each company, and the same latest
  markup.

### Who gets what of an effect

These rules are proved of the reply to `GET /entries/:id/effect`. Finding the effect, who may read
it at all, and the figures inside a `breakdown` are only tested.
- Each book value, and the markup booked or reversed, is either sent to the cent or left out. So an
  accountant's amounts are the tax team's.
- The tax team gets every amount, with breakdowns. An accountant never gets a breakdown.
- The company that recorded an entry gets every amount, except an internal return's
  `markup_reversed`. That goes to the seller's accountants, and to no others.
- The other company never gets `goods_exchanged`. It gets `goods_out`, `goods_back` and
  `markup_booked` only if the entry is an internal return. That it does get them then is only tested.

### Closed periods and the lock

It's proved of every route that no entry is written unless the same transaction has taken the
journal's lock, and then found the entry's dates open, both old and new. Layers, sold goods,
closings and the quota are only written under that lock too. That covers a route that's added later,
if it reaches those tables by the functions that src/access.stet has now. The proof sees which
functions are called, and not what their SQL does, so it's only tested that the lock locks and that
the check finds a closed period.

### Checked at run time

The database refuses a layer whose book value doesn't add up, any change to an entry's history, and
any change to a closed period's entries or to the quantities, values and holders of its layers. If a
layer's markups are packed, it adds up each company's total. Arithmetic is checked for overflow.

### Only tested

- Random journals, with closings, test the saving and loading of layers and sold goods, the posting
  again of late and corrected entries, and the report's sums. They're compared with two models. The
  one in src/unit_model.tests follows every unit. The one in src/layer_model.tests rounds odd cents,
  and checks every layer, effect and report, and what each accountant gets of each effect. Each
  refusal's code is checked too, and the whole of a `breaks_later_entry`.
- Random factories are compared with the second model, to test which stocks a correction affects,
  and that it leaves an assembly's other parts alone.
- A date over 366 days ahead is refused, and so is a query name that its route doesn't take.
- A return changes no stock or report before its own date, and can't name a later sale.
- The upgrade gives earlier sales the same goods as posting them does, and a return loads no more
  sales than it needs. Its speed after years of sales was only measured by hand.
- A write that races a closing is either in the closed report or refused. That's tried at 60 points
  in each kind of write, and between two real servers.
- Each route admits only the callers that it should, and reaches only their rows.
- A token that's revoked while a write is arriving can't make that write, or get a new token.
- An accountant's replies and refusals are the same whatever another company paid or charged a
  third, even close to the quota. Timing isn't compared, and NOTES.md has one exception, for
  freight.
- The quota keeps sums from overflowing.
- Whatever fails, an entry is recorded in full or not at all, and a retry with the same
  `Idempotency-Key` doesn't record it twice.
- slow/wide_reposts.py and slow/long_corrections.py check the memory and the time that a correction
  takes. They have to be run by hand.
