// Keeps the layers in the database, with their history. A row is a layer as it stood from one entry
// until the next that drew on it, so the stock on any date can be read back.
import json
import sql { Row }
import time { Date }
import server/db { Tx }
import ./access
import ./books { Books, Effect }
import ./dependents { Affected }
import ./layer { Arrival, Layer, Money, Quantity, Value }
import ./movement { Entry, Stock }
import ./saved_markups { Markups }
import ./shelf { Shelf }
import ./sold_rows { SoldRow }

pub data LayerRow is Row {
  company: Text,
  item: Text,
  arrival_date: Date,
  arrival_entry: Int,
  arrival_part: Int,
  age_date: Date,
  age_entry: Int,
  age_part: Int,
  quantity: Quantity,
  original_cost: Money,
  added_cost: Money,
  markups: json.AsText<Markups>,
  book_value: Money,
  from_date: Date,
  from_entry: Int,
  until_date: Date? = none,
  until_entry: Int? = none,
}

// This has to agree with the order of a Shelf.
const queue_order: Sql = "age_date, age_entry, age_part, arrival_date, arrival_entry, arrival_part"

pub fn LayerRow.new(stock: Stock, layer: Layer, from: Entry) -> LayerRow {
  LayerRow {
    company: stock.company,
    item: stock.item,
    arrival_date: layer.arrival.date,
    arrival_entry: layer.arrival.entry,
    arrival_part: layer.arrival.part,
    age_date: layer.age.date,
    age_entry: layer.age.entry,
    age_part: layer.age.part,
    quantity: layer.quantity,
    original_cost: layer.value.original_cost,
    added_cost: layer.value.added_cost,
    markups: json.AsText(Markups(layer.value.markups)),
    book_value: layer.value.book_value,
    from_date: from.date,
    from_entry: from.id,
  }
}

pub fn LayerRow.layer(self) -> Layer {
  Layer {
    arrival: Arrival { date: @arrival_date, entry: @arrival_entry, part: @arrival_part },
    age: Arrival { date: @age_date, entry: @age_entry, part: @age_part },
    quantity: @quantity,
    value: Value(@original_cost, @added_cost, @markups.value.unpacked()),
  }
}

fn LayerRow.stock(self) -> Stock { Stock { company: @company, item: @item } }

fn LayerRow.ended_by(take self, entry: Entry) -> LayerRow {
  LayerRow { ..self, until_date: entry.date, until_entry: entry.id }
}

// Posts `entries` in order, and returns their effects. They have to come after all of the entries
// that have been posted to the affected stocks. Nothing is written for any other stock.
pub fn post(edit tx: Tx, entries: [Entry], affected: Affected) -> List<Effect> {
  var books = Books(), current = Map<Arrival, LayerRow>()
  for row in oldest_layers(edit tx, entries, affected) + returnable_layers(edit tx, entries) {
    layer = row.layer()
    if current.has(layer.arrival) { continue }
    current[layer.arrival] = row
    books.load(row.stock(), layer)
  }

  var current_sold = Map<Arrival, SoldRow>()
  for row in sold_rows.last_of_sales(edit tx, entries)
      + sold_rows.last_of_shipments(edit tx, entries, books) {
    sold = row.sold()
    if current_sold.has(sold.layer.arrival) { continue }
    current_sold[sold.layer.arrival] = row
    books.load_sold(row.goods.stock(), sold)
  }

  has_returns = entries.any(entry => entry.movement is :internal_return(_) | :outside_return(_))
  var effects = List<Effect>(), unsaved = Unsaved {}, unaffected = UnaffectedParts {}
  for entry in entries {
    parts = affected.parts_left_out(entry)
    if parts.is_empty() {
      effects.push(books.post(entry))
    } else {
      unaffected.load(edit tx, entry.id, parts)
      effects.push(books.post_using(entry, edit unaffected.shelves))
    }

    // A sale writes two rows for each layer that it takes, so it's saved as it goes. Other entries
    // aren't, since an assembly or an exchange may replace a row that it has just added.
    is_sale = entry.movement is :outside_sale(_)
    for change in books.take_changes() {
      match change {
        :added(stock, layer) => {
          row = LayerRow(stock, layer, from: entry)
          current[layer.arrival] = row
          unsaved.put(layer.arrival, row)
        }
        :removed(arrival) => {
          row = current.swap_remove(arrival) else panic("a layer is loaded or added before it goes")
          unsaved.put(arrival, row.ended_by(entry))
        }
        :sold(stock, goods) => for sold in goods {
          row = SoldRow(stock, sold, from: entry)
          if has_returns { current_sold[sold.layer.arrival] = row }
          unsaved.put_sold(sold.layer.arrival, row)
          if is_sale { unsaved.save_if_full(edit tx) }
        }
        :recalled(arrival) => {
          row = current_sold.swap_remove(arrival) else panic("a layer is sold before it comes back")
          unsaved.put_sold(arrival, SoldRow { ..row, goods: row.goods.ended_by(entry) })
        }
      }

      if is_sale { unsaved.save_if_full(edit tx) }
    }

    unsaved.save_if_full(edit tx)
  }

  unsaved.save(edit tx)
  effects
}

// Rows that have been added or ended. `size` counts each of them, and each of their markups.
type Unsaved {
  rows: Map<(Arrival, Int), LayerRow> = Map(),
  sold: Map<(Arrival, Int), SoldRow> = Map(),
  size: Int = 0,
}

// One entry may write thousands of rows, or rows with hundreds of markups, so even a short run of
// entries could fill the memory.
const max_unsaved = 200_000

fn Unsaved.put(edit self, arrival: Arrival, take row: LayerRow) {
  key = (arrival, row.from_entry)
  if not @rows.has(key) { @size += 1 + row.markups.value.size() }
  @rows[key] = row
}

fn Unsaved.put_sold(edit self, arrival: Arrival, take row: SoldRow) {
  key = (arrival, row.goods.from_entry)
  if not @sold.has(key) { @size += 1 + row.goods.markups.value.size() }
  @sold[key] = row
}

fn Unsaved.save_if_full(edit self, edit tx: Tx) {
  if @size > max_unsaved { @save(edit tx) }
}

// A row that's there already can only be ended.
fn Unsaved.save(edit self, edit tx: Tx) {
  _ = tx.insert_all(access.layers_for_posting(), @rows.values(), on_conflict: """
    (arrival_entry, arrival_part, from_entry)
    do update set until_date = excluded.until_date, until_entry = excluded.until_entry
    """)
  sold_rows.save(edit tx, @sold.values())
  self = Unsaved {}
}

// Undoes what the entries did to the affected stocks.
pub fn unpost(edit tx: Tx, affected: Affected) {
  layers = access.layers_for_posting()
  first = affected.first_place()
  tx.execute("""
    delete from {layers}
    where from_entry = any({affected.ids}) and (from_date, from_entry) >= {first}
    """)
  tx.execute("""
    update {layers} set until_date = null, until_entry = null
    where until_entry = any({affected.ids}) and (until_date, until_entry) >= {first}
    """)
  sold_rows.unpost(edit tx, affected.ids)
}

// The layers that one assembly draws on, of the parts that aren't affected. Once it's posted, these
// are what it has left of them.
type UnaffectedParts { assembly: Int = 0, shelves: Map<Stock, Shelf> = Map() }

// They're the rows that the assembly still ends, apart from any that it made by naming a part
// twice.
fn UnaffectedParts.load(edit self, edit tx: Tx, assembly: Int, parts: [Stock]) {
  layers = access.layers_for_posting()

  // In a run of like assemblies, most are what the last one left, and needn't be read.
  var known: List<Int> = [assembly], carried = Set<Text>()
  if parts.any(part => @shelves.has(part)) {
    known.push(@assembly)
    carried.extend(
      tx.all<Text>(
        "select item from {layers} where until_entry = {assembly} and from_entry = {@assembly}"
      )
    )
  }

  rows = tx.all<LayerRow>("""
    select * from {layers} where until_entry = {assembly} and from_entry <> all({known})
    order by {queue_order}
    """)

  @assembly = assembly
  @shelves.retain((stock, _) => carried.has(stock.item))
  for row in rows {
    @shelves.get_or_insert(row.stock(), Shelf()).put(row.layer())
  }
}

// A queue may be long, so this returns only enough of its oldest layers to cover all that `entries`
// take from it. Whatever they add or return meanwhile, no draw can then get past those.
fn oldest_layers(edit tx: Tx, entries: [Entry], affected: Affected) -> List<LayerRow> {
  last = entries.last() else return []
  var needed = movement.units_out(entries)
  needed.retain((stock, _) => affected.has(stock, last))
  if needed.is_empty() { return [] }
  companies = needed.map((stock, _) => stock.company)
  items = needed.map((stock, _) => stock.item)

  // Each layer has at least one unit, so the limit only saves a scan of the rest of the queue.
  tx.all<LayerRow>("""
    select queue.*
    from unnest({companies}::text[], {items}::text[], {needed.values()}::bigint[])
      as needed (company, item, units)
    cross join lateral (
      select *, sum(quantity) over (order by {queue_order} rows unbounded preceding) as running
      from {access.layers_for_posting()}
      where until_entry is null and company = needed.company and item = needed.item
      order by {queue_order} limit needed.units) queue
    where queue.running - queue.quantity < needed.units
    order by {queue_order}
    """)
}

// A return takes its shipment's layers, wherever they are in the queue.
fn returnable_layers(edit tx: Tx, entries: [Entry]) -> List<LayerRow> {
  shipments = entries.filter_map(entry => {
    if entry.movement is :internal_return(sent_back) { sent_back.shipment } else { none }
  })

  if shipments.is_empty() { return [] }
  tx.all<LayerRow>("""
    select * from {access.layers_for_posting()}
    where until_entry is null and latest_shipment = any({shipments})
    order by {queue_order}
    """)
}
