// Keeps the layers in the database, with their history. A row is a layer as it stood from one entry
// until the next that drew on it, so the stock on any date can be read back.
part layer_rows/loading, layer_rows/saving, layer_rows/unaffected_parts

import json
import sql { Row }
import time { Date }
import server/db { Tx }
import ./access
import ./books { Books, Change, Effect }
import ./dependents { Affected }
import ./layer { Arrival, Layer, Money, Quantity, Value }
import ./movement { Entry, Stock }
import ./saved_markups { Markups }
import ./shelf { Shelf }
import ./sold { Sold }
import ./sold_rows { SoldRow }

pub data LayerRow is Row {
  company: Text,
  item: Text,
  arrival_date: Date,
  arrival_entry: Int,
  arrival_part: Int,
  age_date: Date,
  age_entry: Int,
  age_part: Int,
  quantity: Quantity,
  original_cost: Money,
  added_cost: Money,
  markups: json.AsText<Markups>,
  book_value: Money,
  from_date: Date,
  from_entry: Int,
  until_date: Date? = none,
  until_entry: Int? = none,
}

// This has to agree with the order of a Shelf.
const queue_order: Sql = "age_date, age_entry, age_part, arrival_date, arrival_entry, arrival_part"

// Each stock's queue in turn. The library won't have a constant inside a page's order, or one of
// those inside a statement, so a test keeps these two the same.
pub const stock_order: sql.Order<LayerRow> =
  "company, item, age_date, age_entry, age_part, arrival_date, arrival_entry, arrival_part"

// The `on conflict` of a layer, in stock or sold. A row that's there already can only be ended.
pub const end_saved_row: Sql = """
  (arrival_entry, arrival_part, from_entry)
  do update set until_date = excluded.until_date, until_entry = excluded.until_entry
  """

pub fn LayerRow.new(stock: Stock, layer: Layer, from: Entry) -> LayerRow {
  LayerRow {
    company: stock.company,
    item: stock.item,
    arrival_date: layer.arrival.date,
    arrival_entry: layer.arrival.entry,
    arrival_part: layer.arrival.part,
    age_date: layer.age.date,
    age_entry: layer.age.entry,
    age_part: layer.age.part,
    quantity: layer.quantity,
    original_cost: layer.value.original_cost,
    added_cost: layer.value.added_cost,
    markups: json.AsText(Markups(layer.value.markups)),
    book_value: layer.value.book_value,
    from_date: from.date,
    from_entry: from.id,
  }
}

pub fn LayerRow.layer(self) -> Layer {
  Layer {
    arrival: Arrival { date: @arrival_date, entry: @arrival_entry, part: @arrival_part },
    age: Arrival { date: @age_date, entry: @age_entry, part: @age_part },
    quantity: @quantity,
    value: Value(@original_cost, @added_cost, @markups.value.unpacked()),
  }
}

fn LayerRow.stock(self) -> Stock { Stock { company: @company, item: @item } }

fn LayerRow.ended_by(take self, entry: Entry) -> LayerRow {
  LayerRow { ..self, until_date: entry.date, until_entry: entry.id }
}

// Posts `entries` in order, and returns their effects. They have to come after all of the entries
// that have been posted to the affected stocks. Nothing is written for any other stock.
pub fn post(edit tx: Tx, entries: [Entry], affected: Affected) -> List<Effect> {
  var books = Books(), writer = RowWriter(entries), unaffected = UnaffectedParts {}
  load_layers(edit tx, entries, affected, edit books, edit writer)
  load_sold_layers(edit tx, entries, edit books, edit writer)

  var effects = List<Effect>()
  for entry in entries {
    unaffected.lend(edit tx, edit books, entry, affected)
    effects.push(books.post(entry))
    writer.write(edit tx, entry, unaffected.reclaim(edit books))
  }

  writer.save(edit tx)
  effects
}

// Undoes what the entries did to the affected stocks. An assembly among them may also have drawn on
// parts that aren't affected. Those rows have to stay, since `post` reads them and doesn't write
// them again.
pub fn unpost(edit tx: Tx, affected: Affected) {
  layers = access.layers_for_posting()
  first = affected.first_place()
  tx.execute("""
    delete from {layers}
    where from_entry = any({affected.ids}) and (from_date, from_entry) >= {first}
    """)
  tx.execute("""
    update {layers} set until_date = null, until_entry = null
    where until_entry = any({affected.ids}) and (until_date, until_entry) >= {first}
    """)
  sold_rows.unpost(edit tx, affected.ids)
}
