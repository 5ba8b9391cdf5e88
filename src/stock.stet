// The route that lists the layers in stock, each item's in the order that they'll be used.
import json { Json }
import time { Date }
import server/db { Page, Tx }
import server/http
import server/owned
import server/verbs { Verbs }
import ./access { Credential, Reader }
import ./breakdown { Breakdown }
import ./code { Code }
import ./layer { Money }
import ./layer_rows { LayerRow }
import ./movement { Day }

pub fn add_routes(edit router: http.Router<Credential>) { router.query("GET /stock", list_stock) }

// With no date, it's the stock after every entry that has been recorded.
data Filter is http.Query { date: Day? = none, company: Code? = none, item: Code? = none }

data LayerView is Json {
  company: Text,
  item: Text,
  entry: Int,  // The entry that brought it to this company.
  in_stock_since: Date,
  quantity: Int,
  book_value: Money,
  breakdown: Breakdown?,
}

fn list_stock(
  reader: Reader,
  edit tx: Tx,
  filter: Filter,
  paging: owned.Wanted<500>,
) -> Page<LayerView> {
  var rows = access.visible_layers(reader, filter.date)
  if filter.company is some(company) { rows = rows.where("company = {company}") }
  if filter.item is some(item) { rows = rows.where("item = {item}") }

  page = tx.page<LayerRow>(rows, layer_rows.stock_order, paging.page())
  Page { items: page.items.map(row => view(row, reader)), next: page.next }
}

fn view(row: LayerRow, reader: Reader) -> LayerView {
  layer = row.layer()
  LayerView {
    company: row.company,
    item: row.item,
    entry: layer.arrival.entry,
    in_stock_since: layer.age.date,
    quantity: layer.quantity,
    book_value: layer.value.book_value,
    breakdown: if reader.sees_markups() { Breakdown(layer.value) } else { none },
  }
}
