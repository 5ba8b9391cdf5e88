// An entry of a random journal, as both models and the server are given it.
import json
import ./helpers { Part }

pub const companies: List<Text> = ["DE", "FR", "US"]
pub const last_day = 6

pub type Cents = Decimal(2)

pub type Kind =
  | purchase
  | internal_sale
  | internal_return
  | assembly
  | outside_sale
  | write_off
  | outside_return

// Amounts are in cents, for the whole quantity. Only an assembly has `parts`.
pub data Step {
  id: Int,
  day: Int = 1,
  kind: Kind,
  company: Text,
  to: Text = "",
  item: Text = "",
  quantity: Int = 1,
  price: Int,
  added: Int,
  shipment: Int = 0,
  sale: Int = 0,
  parts: List<Part> = [],
}

pub type Place = (Int, Int, Int)  // A day, an entry, and a position in that entry.

pub fn Step.body(self) -> Text {
  start = json.object()
    .put("type", @kind.name)
    .put("date", "2027-01-0{@day}")
    .put("item", @item)
    .put("quantity", @quantity)
  (price, added) = (Cents.units(@price), Cents.units(@added))
  match @kind {
    :purchase => start.put("cost", price).put("added_cost", added).finish()
    :internal_sale => start.put("to", @to).put("price", price).put("added_cost", added).finish()
    :internal_return => start.put("to", @to).put("shipment", @shipment).finish()
    :assembly => start.put("parts", @parts).put("added_cost", added).finish()
    :outside_sale | :write_off => start.finish()
    :outside_return => start.put("sale", @sale).finish()
  }
}
