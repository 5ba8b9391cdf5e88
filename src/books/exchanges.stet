// How an internal return gets the units that its buyer has already sold to outsiders.
part of books

// Takes goods back out of outside sales, and has each of those take as many from stock. Returns
// what came back, and what went instead.
fn Books.exchange(
  edit self,
  entry: Entry,
  item: Str,
  quantity: Quantity,
  wanted: Wanted,
) -> (List<Layer>, List<Layer>) {
  spec own = Stock { company: entry.company, item }
  claim fails == (units_wanted(old @sold(own), wanted) < quantity)
  claim if succeeds { units_in(result.0) == quantity }
  claim if succeeds and wanted is :shipment(id, seller) {
    every back in result.0 { back.value.came_by(id, seller) }
  }

  claim every measure: Measure {
    if succeeds {
      @cents(measure) == old @cents(measure) - cents_in(result.1, measure)
        and @cents_outside(measure)
          == old @cents_outside(measure) - cents_in(result.0, measure) + cents_in(result.1, measure)
        and every holder: Text {
          @cents_at(holder, measure)
            == old @cents_at(holder, measure)
              - if holder == entry.company { cents_in(result.1, measure) } else { 0 }
        }
    }
  }

  claim every each: Stock {
    if each != own {
      @layers(each) == old @layers(each) and @sold(each) == old @sold(each)
    }
  }

  claim if succeeds {
    @units(own) == old @units(own) - quantity and is_newest_part(@layers(own), old @layers(own))
  }

  claim every id: Int {
    if succeeds {
      units_of_sale(@sold(own), id) == units_of_sale(old @sold(own), id)
    }
  }

  claim every trace: Trace {
    if succeeds {
      @traced(own, trace) == old @traced(own, trace) - traced_in(result.1, trace)
        and traced_sold(@sold(own), trace)
          == traced_sold(old @sold(own), trace)
            - traced_in(result.0, trace)
            + traced_in(result.1, trace)
    }
  }

  back = @recall(entry, item, quantity, wanted)
  gaps = sold.gaps(back)
  stock = Stock { company: entry.company, item }
  draws = @shelves.get_or_insert(stock, Shelf()).draw_in_turn(gaps.map(gap => gap.quantity))

  var instead = List<Sold>()
  for at, draw in draws {
    invariant every measure: Measure {
      cents_sold(instead, measure) == shelf.cents_drawn(draws[..at], measure)
    }

    invariant every trace: Trace {
      traced_sold(instead, trace) == shelf.traced_drawn(draws[..at], trace)
    }

    invariant every id: Int {
      units_of_sale(instead, id) == sold.units_missing(gaps[..at], id)
    }

    note_draw(edit @changes, stock, draw)
    instead.append(sold.by_sale(gaps[at].sale, draw.taken))
  }

  @hand_over(entry, item, instead)
  (back.map(each => each.layer), instead.map(each => each.layer))
}
