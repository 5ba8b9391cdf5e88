// An assembly uses up parts, and makes a product of them.
part of books

// The product is one layer, which has all of its parts' costs and markups.
fn Books.assemble(edit self, entry: Entry, assembly: Assembly) -> Effect {
  proved require entry.movement == :assembly(assembly)
  claim if succeeds {
    moves_units(old self, self, entry) and takes_oldest(old self, self, entry)
  }

  claim if succeeds { queues_by_date(old self, self, entry) }

  claim if fails {
    any stock: Stock { entry.units_given(stock) > old @units(stock) }
  }

  var used = List<Layer>()
  for at, part in assembly.parts {
    invariant every stock: Stock { is_newest_part(@layers(stock), old @layers(stock)) }
    invariant every stock: Stock {
      @units(stock)
        == old @units(stock)
          - if stock.company == entry.company {
            units_of(stock.item, assembly.parts[..at])
          } else {
            0
          }
    }

    invariant every stock: Stock {
      if stock.company != entry.company or units_of(stock.item, assembly.parts) == 0 {
        @layers(stock) == old @layers(stock)
      }
    }

    invariant every holder: Text {
      every measure: Measure {
        @cents_at(holder, measure)
          == old @cents_at(holder, measure)
            - if holder == entry.company { cents_in(used, measure) } else { 0 }
      }
    }

    invariant every measure: Measure {
      @cents(measure) + cents_in(used, measure) == old @cents(measure)
    }

    spec wanted = Stock { company: entry.company, item: part.item }
    prove entry.units_given(wanted) >= units_of(part.item, assembly.parts[..at]) + part.quantity
    goods = @draw(entry, part.item, part.quantity) catch short {
      fail NotEnough { ..short, part: at }
    }

    used.append(goods)
  }

  goods_out = layer.combine(used)
  var value = goods_out
  value.add_cost(assembly.added_cost)
  @put(entry.company, assembly.item, [new_layer(entry, 0, assembly.quantity, value)])
  Effect { goods_out }
}
