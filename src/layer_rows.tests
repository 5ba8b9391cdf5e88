test "the stock is listed in the order that posting draws on it" {
  columns = stock_order.keys.map(key => "{key.name}").join(", ")
  expect columns == "company, item, {queue_order.with_placeholders()}"
  expect not stock_order.is_descending
}
