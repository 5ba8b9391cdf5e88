// The goods that outside customers hold, by the sale that took them.
import time { Date }
import ./layer { Layer }

// An outside sale. Sales are in the order that they took effect.
pub data Sale { date: Date, id: Int }
pub Sale is Ordered

// The layer's `arrival` is when the sale took it, and its `age` is the place that it had in the
// queue. No two sold layers have the same `arrival`.
pub data Sold { sale: Sale, layer: Layer }
