// Finds what has to be posted again when an entry changes.
//
// A change affects its entry's stocks from that entry on, so their later entries are posted again.
// Those affect their other stocks in turn, apart from an assembly's parts: what it takes of one
// part doesn't depend on the others, or on the product's stock.
import sql { Row }
import time { Date }
import server/db { Tx }
import ./access
import ./layer { Quantity }
import ./movement { Entry, Stock }

data Link is Row { entry: Int, date: Date, company: Text, item: Text }

// Records which stocks the entry touches, in place of any that it touched before.
pub fn link(edit tx: Tx, entry: Entry) {
  tx.execute("delete from {access.entry_stocks_for_posting()} where entry = {entry.id}")
  links = entry.stocks().map(stock => {
    Link { entry: entry.id, date: entry.date, company: stock.company, item: stock.item }
  })

  _ = tx.insert_all(access.entry_stocks_for_posting(), links)
}

// Where an entry comes in the order of posting.
data Place { date: Date, entry: Int }
Place is Ordered

fn place_of(entry: Entry) -> Place { Place { date: entry.date, entry: entry.id } }

const end_of_journal = Place {
  date: Date { year: 9999, month: 12, day: 31 },
  entry: Int.max_value(),
}

pub type Affected {
  // In order of posting. It has the changed entry, even if that's been deleted.
  pub readonly ids: List<Int>,
  since: Map<Stock, Place>,
}

// Whether what `entry` does to that stock may have changed.
pub fn Affected.has(self, stock: Stock, entry: Entry) -> Bool {
  @since.get(stock) is some(first) and first <= place_of(entry)
}

// The parts that an assembly takes just as it did before. Any other entry has none.
pub fn Affected.parts_left_out(self, entry: Entry) -> List<Stock> {
  :assembly(assembly) = entry.movement else return []
  assembly.parts.filter_map(part => {
    stock = Stock { company: entry.company, item: part.item }
    if @has(stock, entry) { none } else { stock }
  })
}

pub type FirstPlace {}

// For a row with a `company` and an `item`, this is the date and the entry from which its stock is
// affected, or nulls if it isn't. It's a lookup, since a join might try every stock for every row.
pub fn Affected.first_place(self) -> sql.Fragment<FirstPlace> {
  stocks = @since.map((stock, _) => "{stock.company} {stock.item}")
  dates = @since.map((_, first) => "{first.date}")
  entries = @since.map((_, first) => "{first.entry}")
  """
    row(
      ((select jsonb_object({stocks}::text[], {dates}::text[])) ->> (company || ' ' || item))::date,
      ((select jsonb_object({stocks}::text[], {entries}::text[])) ->> (company || ' ' || item))::bigint)
    """
}

// What's affected by recording this entry, once it's linked, or by deleting it.
pub fn of(edit tx: Tx, entry: Entry) -> Affected {
  spread(edit tx, entry, entry.stocks().map(stock => (stock, place_of(entry))))
}

// The entry may have moved to other stocks or another date, so what followed it before counts too.
pub fn of_correction(edit tx: Tx, before: Entry, after: Entry) -> Affected {
  same = parts_taken_alike(before, after)
  var changed = List<(Stock, Place)>()
  for entry in [before, after] {
    for stock in entry.stocks().difference(same) { changed.push((stock, place_of(entry))) }
  }

  spread(edit tx, after, changed)
}

fn parts_taken_alike(before: Entry, after: Entry) -> Set<Stock> {
  :assembly(was) = before.movement else return Set()
  :assembly(now) = after.movement else return Set()
  if before.date != after.date { return Set() }

  // A part that's named twice is rounded twice, so its total alone wouldn't do.
  var draws = Map<Text, (List<Quantity>, List<Quantity>)>()
  for part in was.parts {
    draws.get_or_insert(part.item, ([], [])).0.push(part.quantity)
  }

  for part in now.parts {
    draws.get_or_insert(part.item, ([], [])).1.push(part.quantity)
  }

  draws.retain((item, both) => both.0 == both.1 and item != was.item and item != now.item)
  Set.of(draws.map((item, _) => Stock { company: after.company, item }))
}

// Each round reads the entries in the stretches of stocks that the last one found to be affected.
fn spread(edit tx: Tx, changed: Entry, take found: List<(Stock, Place)>) -> Affected {
  var since = Map<Stock, Place>(), places = Set.of([place_of(changed)])
  loop {
    var unread_until = Map<Stock, Place>()
    for (stock, place) in found {
      edit first = since.get_or_insert(stock, end_of_journal)
      if place >= first { continue }
      if not unread_until.has(stock) { unread_until[stock] = first }
      first = place
    }

    if unread_until.is_empty() { break }
    found.clear()
    for row in entries_between(edit tx, since, unread_until) {
      place = Place { date: row.date, entry: row.id }
      places.add(place)
      found.push((Stock { company: row.company, item: row.item }, place))
      if row.counterparty is some(company) {
        found.push((Stock { company, item: row.item }, place))
      }
    }
  }

  Affected { ids: places.keys().sorted().map(place => place.entry), since }
}

// An assembly's `item` is its product.
data Reached is Row { id: Int, date: Date, company: Text, counterparty: Text?, item: Text }

// The entries of each stock in `until`, from its place in `since` until just before that one.
fn entries_between(
  edit tx: Tx,
  since: Map<Stock, Place>,
  until: Map<Stock, Place>,
) -> List<Reached> {
  (stocks, ends) = (until.keys(), until.values())
  starts = stocks.map(stock => since[stock])

  // `offset 0` keeps Postgres from making that a hash join, which reads every link in every round.
  // The order has it choose the stocks' index, even in a plan that's made while the table is small.
  tx.all<Reached>("""
    select id, date, company, counterparty, movement ->> 'item' as item
    from {access.entries_for_posting()}
    where id = any(array(
      select link.entry
      from unnest(
        {stocks.map(stock => stock.company)}::text[], {stocks.map(stock => stock.item)}::text[],
        {starts.map(place => place.date)}::date[], {starts.map(place => place.entry)}::bigint[],
        {ends.map(place => place.date)}::date[], {ends.map(place => place.entry)}::bigint[])
        as stretch (company, item, from_date, from_entry, until_date, until_entry)
      cross join lateral (
        select link.entry from {access.entry_stocks_for_posting().read_only()} link
        where link.company = stretch.company and link.item = stretch.item
          and (link.date, link.entry) >= (stretch.from_date, stretch.from_entry)
          and (link.date, link.entry) < (stretch.until_date, stretch.until_entry)
        order by link.date, link.entry offset 0) link))
    """)
}
