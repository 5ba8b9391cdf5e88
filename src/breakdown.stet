// How a book value is made up, as the tax team sees it. Accountants don't, since it would show them
// another company's costs and margins.
import json { Json }
import ./layer { Money, Value }

pub data Breakdown is Json { original_cost: Money, added_cost: Money, markups: List<MarkupView> }

// It has a `shipment` until the goods are assembled, or added up with others.
pub data MarkupView { booked_by: Text, amount: Money, shipment: Int? }

pub fn Breakdown.new(value: Value) -> Breakdown {
  markups = value.markups.map(markup => {
    MarkupView {
      booked_by: markup.seller,
      amount: markup.amount,
      shipment: markup.origin?.shipment,
    }
  })

  Breakdown { original_cost: value.original_cost, added_cost: value.added_cost, markups }
}
