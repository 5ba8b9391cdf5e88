// A shelf is what one company holds of one item. Goods leave it oldest first.
import ./layer { Layer, Measure, Quantity, Trace, cents_in, traced_in, units_in }

pub type Shelf { pub readonly layers: List<Layer> }
  claim is_oldest_first(@layers)

spec fn is_oldest_first(layers: [Layer]) -> Bool {
  every later in 0..layers.size {
    every earlier in 0..later { layers[earlier].age <= layers[later].age }
  }
}

pub fn Shelf.new() -> Shelf { Shelf { layers: [] } }

pub fn Shelf.put(edit self, take new: Layer) {
  claim units_in(@layers) == units_in(old @layers) + new.quantity
  claim every measure: Measure {
    cents_in(@layers, measure) == cents_in(old @layers, measure) + new.value.cents(measure)
  }

  claim every trace: Trace {
    traced_in(@layers, trace) == traced_in(old @layers, trace) + new.traced(trace)
  }

  // Most layers are the newest, so the search starts at the end.
  var at = @layers.size
  while at > 0 and goes_before(new, @layers[at - 1]) { at -= 1 }
  @layers.insert(at, new)
}

// Each `put` of a returned layer may move the whole shelf along, so past this many it's quicker to
// sort.
const most_put_singly = 32

pub fn Shelf.put_all(edit self, new: [Layer]) {
  claim units_in(@layers) == units_in(old @layers) + units_in(new)
  claim every measure: Measure {
    cents_in(@layers, measure) == cents_in(old @layers, measure) + cents_in(new, measure)
  }

  claim every trace: Trace {
    traced_in(@layers, trace) == traced_in(old @layers, trace) + traced_in(new, trace)
  }

  if new.size <= most_put_singly {
    for each in new { @put(each) }
  } else {
    @layers.extend(new)
    @layers.sort_by(layer => (layer.age, layer.arrival))
  }
}

fn goes_before(a: Layer, b: Layer) -> Bool {
  a.age < b.age or (a.age == b.age and a.arrival < b.arrival)
}

// Which layers a draw may take from. A return is limited to the goods of one shipment.
pub type Source = any_layer | shipment(id: Int, seller: Text)

pub fn Source.includes(self, layer: Layer) -> Bool {
  match self {
    :any_layer => true
    :shipment(id, seller) => layer.value.came_by(id, seller)
  }
}

pub spec fn units_from(source: Source, layers: [Layer]) -> Int {
  layers.sum(layer => if source.includes(layer) { layer.quantity } else { 0 })
}

pub fn Shelf.available(self, source: Source) -> Int {
  @layers.sum(layer => if source.includes(layer) { layer.quantity } else { 0 })
}

// Whether `after` is `before` without some of its oldest units. Only its first layer may have
// shrunk.
pub spec fn is_newest_part(after: [Layer], before: [Layer]) -> Bool {
  gone = before.size - after.size
  gone >= 0
    and (after.size == 0
      or (after[0].arrival == before[gone].arrival
        and after[0].age == before[gone].age
        and after[0].quantity <= before[gone].quantity))
    and every at in 1..after.size { after[at] == before[gone + at] }
}

// Whether that first layer has kept its share of each cost and markup.
pub spec fn keeps_its_share(after: [Layer], before: [Layer]) -> Bool {
  after.size == 0
    or (after.size <= before.size and is_share(after[0], before[before.size - after.size]))
}

pub spec fn is_share(part: Layer, whole: Layer) -> Bool {
  part == whole or part.value.is_share_of(whole.value, part.quantity, whole.quantity)
}

// `rest` is what stays on the shelf of the last layer taken, if only part of it was needed.
pub data Draw { taken: List<Layer>, rest: Layer? }
pub data Shortage { available: Int }

pub fn Shelf.draw(edit self, quantity: Quantity, source: Source = :any_layer) -> Draw {
  // It's refused only if there's too little, and then nothing changes.
  claim fails == (units_from(source, old @layers) < quantity)
  claim if fails { @layers == old @layers }

  // What was on the shelf has either been taken or is still there.
  claim if succeeds { units_in(result.taken) == quantity }
  claim if succeeds { units_in(@layers) == units_in(old @layers) - quantity }
  claim every measure: Measure {
    if succeeds {
      cents_in(result.taken, measure) + cents_in(@layers, measure) == cents_in(old @layers, measure)
    }
  }

  claim every trace: Trace {
    if succeeds {
      traced_in(result.taken, trace) + traced_in(@layers, trace) == traced_in(old @layers, trace)
    }
  }

  // Only goods from the source are taken, and none of those while an older one stays.
  claim if succeeds {
    every gone in result.taken { source.includes(gone) }
  }

  claim if succeeds {
    every gone in result.taken {
      every stays in @layers {
        if source.includes(stays) { gone.age <= stays.age }
      }
    }
  }

  claim if succeeds and source is :any_layer {
    is_newest_part(@layers, old @layers) and keeps_its_share(@layers, old @layers)
  }

  // A layer that's partly used is shared out by its units.
  claim if succeeds {
    every gone in result.taken {
      any held in old @layers { gone.arrival == held.arrival and is_share(gone, held) }
    }
  }

  available = @available(source)
  if available < quantity { fail Shortage { available } }

  var taken = List<Layer>(), kept = List<Layer>(), rest: Layer? = none
  var needed: Int = quantity
  for at, layer in @layers {
    invariant needed >= 0 and units_in(taken) + needed == quantity
    invariant units_in(taken) + units_in(kept) == units_in(@layers[..at])
    invariant every measure: Measure {
      cents_in(taken, measure) + cents_in(kept, measure) == cents_in(@layers[..at], measure)
    }

    invariant every trace: Trace {
      traced_in(taken, trace) + traced_in(kept, trace) == traced_in(@layers[..at], trace)
    }

    invariant needed == 0 or units_in(taken) == units_from(source, @layers[..at])
    invariant needed == 0 or every stays in kept { not source.includes(stays) }
    invariant every later in at..@layers.size {
      every stays in kept { stays.age <= @layers[later].age }
    }

    invariant every later in at..@layers.size {
      every gone in taken { gone.age <= @layers[later].age }
    }

    invariant if source is :any_layer {
      is_newest_part(kept, @layers[..at]) and keeps_its_share(kept, @layers[..at])
    }

    if needed == 0 or not source.includes(layer) {
      kept.push(layer)
    } else if layer.quantity <= needed {
      taken.push(layer)
      needed -= layer.quantity
    } else {
      (part, stays) = layer.split(needed)
      taken.push(part)
      kept.push(stays)
      rest = stays
      needed = 0
    }
  }

  @layers = kept
  Draw { taken, rest }
}

pub spec fn cents_drawn(draws: [Draw], measure: Measure) -> Int {
  draws.sum(draw => cents_in(draw.taken, measure))
}

pub spec fn traced_drawn(draws: [Draw], trace: Trace) -> Int {
  draws.sum(draw => traced_in(draw.taken, trace))
}

// Whether all that was in `before` is in one of the draws, in the one that's under way, or `left`.
spec fn is_drawn(before: [Layer], draws: [Draw], taken: [Layer], left: [Layer]) -> Bool {
  (every measure: Measure {
    cents_drawn(draws, measure) + cents_in(taken, measure) + cents_in(left, measure)
      == cents_in(before, measure)
  })
    and every trace: Trace {
      traced_drawn(draws, trace) + traced_in(taken, trace) + traced_in(left, trace)
        == traced_in(before, trace)
    }
}

// Does what a `draw` of each quantity in turn would, but goes along the shelf only once.
pub fn Shelf.draw_in_turn(edit self, quantities: [Quantity]) -> List<Draw> {
  claim result.size == quantities.size
  claim every turn, draw in result { units_in(draw.taken) == quantities[turn] }
  claim units_in(@layers) == units_in(old @layers) - quantities.sum()
  claim is_drawn(old @layers, result, [], @layers)
  claim is_newest_part(@layers, old @layers)

  var draws = List<Draw>(), gone = 0
  for turn, quantity in quantities {
    invariant units_in(@layers[gone..]) == units_in(old @layers) - quantities[..turn].sum()

    var draw = Draw { taken: [], rest: none }
    var needed: Int = quantity
    while needed > 0 {
      invariant needed >= 0
        and units_in(draw.taken) + needed == quantity
        and 0 <= gone <= @layers.size
      invariant units_in(@layers[gone..]) + units_in(draw.taken)
        == units_in(old @layers) - quantities[..turn].sum()
      invariant is_drawn(old @layers, draws, draw.taken, @layers[gone..])

      if @layers[gone].quantity <= needed {
        draw.taken.push(@layers[gone])
        needed -= @layers[gone].quantity
        gone += 1
      } else {
        (part, stays) = @layers[gone].split(needed)
        draw.taken.push(part)
        draw.rest = stays
        @layers[gone] = stays
        needed = 0
      }
    }

    draws.push(draw)
  }

  @layers.remove_range(0, gone)
  draws
}
