// Keeps the sold layers in the database. A row is one as it stood from one entry until the next
// that took any of it back, so that those entries can be undone.
import sql { Row }
import time { Date }
import server/db { Tx }
import ./access
import ./layer_rows { LayerRow }
import ./movement { Entry, Stock }
import ./sold { Sold }

pub data SoldRow is Row { sale_date: Date, sale: Int, goods: LayerRow }

pub fn SoldRow.new(stock: Stock, sold: Sold, from: Entry) -> SoldRow {
  goods = LayerRow(stock, sold.layer, from)
  SoldRow { sale_date: sold.sale.date, sale: sold.sale.id, goods }
}

pub fn save(edit tx: Tx, rows: [SoldRow]) {
  if rows.is_empty() { return }
  _ = tx.insert_all(access.sold_layers_for_posting(), rows)
}

pub fn unpost(edit tx: Tx, ids: [Int]) {
  tx.execute("delete from {access.sold_layers_for_posting()} where from_entry = any({ids})")
}
