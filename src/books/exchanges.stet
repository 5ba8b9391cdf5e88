// How an internal return gets the units that its buyer has already sold to outsiders.
part of books

// What came back out of outside sales, and what went to them instead.
data Exchange { back: List<Layer>, exchanged: List<Layer> }

// Takes goods back out of outside sales, and has each of those take as many from stock.
fn Books.exchange(
  edit self,
  entry: Entry,
  item: Str,
  quantity: Quantity,
  wanted: Wanted,
) -> Exchange {
  spec own = Stock { company: entry.company, item }
  claim fails == (units_wanted(old @sold(own), wanted) < quantity)
  claim if succeeds { units_in(result.back) == quantity }
  claim if succeeds and wanted is :shipment(id, seller) {
    every back in result.back { back.value.came_by(id, seller) }
  }

  claim every measure: Measure {
    if succeeds {
      @cents(measure) == old @cents(measure) - cents_in(result.exchanged, measure)
        and @cents_outside(measure)
          == old @cents_outside(measure)
            - cents_in(result.back, measure)
            + cents_in(result.exchanged, measure)
        and every holder: Text {
          @cents_at(holder, measure)
            == old @cents_at(holder, measure)
              - if holder == entry.company { cents_in(result.exchanged, measure) } else { 0 }
        }
    }
  }

  claim every each: Stock {
    if each != own {
      @layers(each) == old @layers(each) and @sold(each) == old @sold(each)
    }
  }

  claim if succeeds {
    @units(own) == old @units(own) - quantity and is_newest_part(@layers(own), old @layers(own))
  }

  claim every id: Int {
    if succeeds {
      units_of_sale(@sold(own), id) == units_of_sale(old @sold(own), id)
    }
  }

  claim every trace: Trace {
    if succeeds {
      @traced(own, trace) == old @traced(own, trace) - traced_in(result.exchanged, trace)
        and traced_sold(@sold(own), trace)
          == traced_sold(old @sold(own), trace)
            - traced_in(result.back, trace)
            + traced_in(result.exchanged, trace)
    }
  }

  back = @recall(entry, item, quantity, wanted)
  gaps = sold.gaps(back)
  stock = Stock { company: entry.company, item }
  draws = @shelves.get_or_insert(stock, Shelf()).draw_in_turn(gaps.map(gap => gap.quantity))

  var instead = List<Sold>()
  for at, draw in draws {
    invariant every measure: Measure {
      cents_sold(instead, measure) == shelf.cents_drawn(draws[..at], measure)
    }

    invariant every trace: Trace {
      traced_sold(instead, trace) == shelf.traced_drawn(draws[..at], trace)
    }

    invariant every id: Int {
      units_of_sale(instead, id) == sold.units_missing(gaps[..at], id)
    }

    note_draw(edit @changes, stock, draw)
    instead.append(sold.by_sale(gaps[at].sale, draw.taken))
  }

  @hand_over(entry, item, instead)
  Exchange { back: back.map(each => each.layer), exchanged: instead.map(each => each.layer) }
}
