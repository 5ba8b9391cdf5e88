fn marked_up(original_cost: Money, added_cost: Money, amount: Money) -> Value {
  markups: List<Markup> = [Markup { seller: "DE", amount }]
  Value { original_cost, added_cost, markups, book_value: original_cost + added_cost + amount }
}

test "amounts that divide evenly are split exactly" {
  expect marked_up(100, 8, 20).split(1, 4) == (marked_up(25, 2, 5), marked_up(75, 6, 15))
}

test "the units that stay get the cents that are left" {
  expect marked_up(100, 0, 10).split(2, 3) == (marked_up(66.67, 0, 6.66), marked_up(33.33, 0, 3.34))
}

test "goods that were given away are still worth nothing after a split" {
  (taken, left) = marked_up(0.01, 0.01, -0.02).split(1, 3)
  expect taken.book_value == 0 and left.book_value == 0
}
