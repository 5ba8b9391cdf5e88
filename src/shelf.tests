import time { Date }
import ./layer { Arrival, Money, Value }

fn bought(day: Int, entry: Int, quantity: Quantity, cost: Money) -> Layer {
  arrival = Arrival { date: Date.of(2027, 1, day) else panic("that's a date"), entry, part: 0 }
  Layer { arrival, age: arrival, quantity, value: Value(cost, 0) }
}

fn shelf_of(layers: [Layer]) -> Shelf {
  var shelf = Shelf()
  for layer in layers { shelf.put(layer) }
  shelf
}

test "the oldest date goes first, and then the entry that was recorded first" {
  var shelf = shelf_of([bought(9, 1, 5, 50), bought(2, 3, 4, 80), bought(2, 2, 1, 30)])
  draw = shelf.draw(2)
  expect draw.taken == [bought(2, 2, 1, 30), bought(2, 3, 1, 20)]
  expect draw.rest == bought(2, 3, 3, 60)
  expect shelf.layers == [bought(2, 3, 3, 60), bought(9, 1, 5, 50)]
}

test "a shelf can be emptied, but not overdrawn" {
  var shelf = shelf_of([bought(1, 1, 5, 50)])
  expect shelf.draw(6) fails Shortage { available: 5 }
  expect shelf.draw(5).rest is none
  expect shelf.layers.is_empty()
}

type Few = Int where 1 <= it <= 7

test "drawing in turn is the same as one draw after another" (sizes: [Few; 4], wanted: List<Few>) {
  var shelf = shelf_of(List.filled_by(sizes.size, at => bought(1, at, sizes[at], 10.01)))
  var plain = copy shelf, quantities = List<Quantity>(), draws = List<Draw>()
  for quantity in wanted {
    draws.push(plain.draw(quantity) catch Shortage(_) { continue })
    quantities.push(quantity)
  }

  expect shelf.draw_in_turn(quantities) == draws and shelf.layers == plain.layers
}

test "many layers that are put at once go where they would one at a time" (days: [Few; 40]) {
  layers = List.filled_by(days.size, at => {
    Layer { ..bought(9, days.size - at, 1, 10), age: bought(days[at], 1, 1, 10).age }
  })

  var shelf = shelf_of(layers[..4])
  shelf.put_all(layers[4..])
  expect shelf.layers == shelf_of(layers).layers
}
