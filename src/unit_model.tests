// The first of two slow models that the server is compared with. It follows every unit by itself,
// and starts again from the first entry each time. It's written from the spec, README.md and
// NOTES.md, and calls none of the code.
//
// It needs amounts that divide evenly. layer_model.tests has the odd ones.
import json
import keys
import server/scenarios { TestClient }
import ./helpers { with_server }
import ./random_journals { Group }
import ./steps { Cents, Place, Step, companies, last_day }
import ./trades

with scenarios
with Keys, keys.KeyChecks = helpers.test_keys()

// ## The model

data Margin { seller: Text, amount: Int, shipment: Int?, age_before: Place }

data Unit {
  company: Text,
  item: Text,
  age: Place,
  arrival: Place,
  original: Int,
  added: Int,
  margins: List<Margin>,
}

fn Unit.worth(self) -> Int { @original + @added + @margins.sum(margin => margin.amount) }

data Impossible { step: Step }

// The units that a customer still has, in the order that the sale took them.
data Sale { id: Int, company: Text, item: Text, units: List<Unit> = [] }

fn Unit.can_go_back(self, step: Step) -> Bool {
  @company == step.company
    and @item == step.item
    and @margins.last() is some(last)
    and last.shipment == step.shipment
    and last.seller == step.to
}

fn take_oldest(edit units: List<Unit>, step: Step, item: Str) -> Unit {
  units.sort_by(unit => (unit.age, unit.arrival))
  at = units.find_where(unit => unit.company == step.company and unit.item == item)
  units.remove(at else fail Impossible { step })
}

fn evenly(amount: Int, among: Int) -> Int {
  expect amount % among == 0
  amount / among
}

fn make(step: Step, original: Int, parts: [Unit]) -> List<Unit> {
  place = (step.day, step.id, 0)
  margins = parts.flat_map(part => part.margins).map(margin => {
    Margin { ..margin, amount: evenly(margin.amount, step.quantity), shipment: none }
  })

  unit = Unit {
    company: step.company,
    item: step.item,
    age: place,
    arrival: place,
    original: evenly(original + parts.sum(part => part.original), step.quantity),
    added: evenly(step.added + parts.sum(part => part.added), step.quantity),
    margins,
  }

  List.filled(step.quantity, unit)
}

// Any units that aren't in stock come out of sales, by exchange.
fn take_internal_return(edit units: List<Unit>, edit sales: List<Sale>, step: Step) -> List<Unit> {
  units.sort_by(unit => (unit.age, unit.arrival))
  var taken = List<Unit>()
  while taken.size < step.quantity {
    taken.push(units.remove(units.find_where(unit => unit.can_go_back(step)) else break))
  }

  for at in reverse 0..sales.size {
    edit sale = sales[at]
    before = taken.size
    while taken.size < step.quantity {
      last = sale.units.find_last_where(unit => unit.can_go_back(step)) else break
      taken.push(sale.units.remove(last))
    }

    sale.take_from(edit units, step, taken.size - before, first: before)
  }

  if taken.size < step.quantity { fail Impossible { step } }
  taken
}

fn send(edit units: List<Unit>, step: Step, goods: [Unit]) {
  var layers = List<Place>()
  for sent in goods {
    var unit = sent
    layers.push_unique(unit.arrival)
    unit.company = step.to
    unit.arrival = (step.day, step.id, layers.size)
    if step.kind is :internal_return {
      unit.age = (unit.margins.pop() else panic("it was shipped")).age_before
    } else {
      amount = evenly(step.price, step.quantity) - unit.worth()
      unit.margins.push(Margin {
        seller: step.company,
        amount,
        shipment: step.id,
        age_before: unit.age,
      })

      unit.added += evenly(step.added, step.quantity)
      unit.age = unit.arrival
    }

    units.push(unit)
  }
}

// `first` keeps these layers apart from those that the step has given other sales.
fn Sale.take_from(edit self, edit units: List<Unit>, step: Step, quantity: Int, first: Int = 0) {
  var layers = List<Place>()
  for _ in 0..quantity {
    unit = take_oldest(edit units, step, @item)
    layers.push_unique(unit.arrival)
    @units.push(Unit { ..unit, arrival: (step.day, step.id, first + layers.size) })
  }
}

fn outside_return(edit units: List<Unit>, edit sales: List<Sale>, step: Step) {
  edit sale = sales.first_where(each => {
    each.id == step.sale and each.company == step.company and each.item == step.item
  }) else fail Impossible { step }

  var layers = List<Place>()
  for _ in 0..step.quantity {
    unit = sale.units.pop() else fail Impossible { step }
    layers.push_unique(unit.arrival)
    units.push(Unit { ..unit, arrival: (step.day, step.id, layers.size) })
  }
}

// Returns the units at the end of `day`, in the order that they'll be used, and the sales.
fn books_on(day: Int, steps: [Step]) -> (List<Unit>, List<Sale>) {
  var units = List<Unit>(), sales = List<Sale>()
  for step in steps.filter(each => each.day <= day).sorted_by(each => (each.day, each.id)) {
    match step.kind {
      :purchase => units.append(make(step, step.price, []))
      :internal_sale => {
        goods = List.filled_by(step.quantity, _ => take_oldest(edit units, step, step.item))
        send(edit units, step, goods)
      }
      :internal_return => {
        goods = take_internal_return(edit units, edit sales, step)
        send(edit units, step, goods)
      }
      :assembly => {
        var parts = List<Unit>()
        for part in step.parts {
          for _ in 0..part.quantity { parts.push(take_oldest(edit units, step, part.item)) }
        }

        units.append(make(step, 0, parts))
      }
      :outside_sale => {
        var sale = Sale { id: step.id, company: step.company, item: step.item }
        sale.take_from(edit units, step, step.quantity)
        sales.push(sale)
      }
      :write_off => for _ in 0..step.quantity { _ = take_oldest(edit units, step, step.item) }
      :outside_return => outside_return(edit units, edit sales, step)
    }
  }

  (units.sorted_by(unit => (unit.company[..], unit.item[..], unit.age, unit.arrival)), sales)
}

fn profit_in(units: [Unit]) -> List<Text> {
  var lines = List<Text>()
  for seller in companies {
    for holder in companies {
      margins = units.filter(unit => unit.company == holder).flat_map(unit => unit.margins)
      profit = margins.filter(margin => margin.seller == seller).sum(margin => margin.amount)
      if profit != 0 { lines.push("{seller} in {holder}: {Cents.units(profit)}") }
    }
  }

  lines
}

// ## What the random journals ask it
// No refusal depends on an amount, and nor does which units go where, so these take odd ones too.

fn without_amounts(steps: [Step]) -> List<Step> {
  steps.map(step => Step { ..step, price: 0, added: 0 })
}

pub fn units_held(steps: [Step], company: Str, day: Int) -> Int {
  (units, _) = books_on(day, without_amounts(steps)) catch _ { panic("they were accepted") }
  units.count(unit => unit.company == company)
}

// The shipments that have units with outside customers.
pub fn shipments_sold(steps: [Step]) -> List<Int> {
  (_, sales) = books_on(last_day, without_amounts(steps)) catch _ { panic("they were accepted") }
  sales.flat_map(sale => sale.units).filter_map(unit => unit.margins.last()?.shipment)
}

pub data Refusal { code: Text, message: Text? = none }

// How a write is refused, if it would make the journal `steps`. It changes the entry `id`, whose
// dates before and after are `days`.
pub fn refusal(steps: [Step], id: Int, days: [Int], closed: [Int]) -> Refusal? {
  if days.any(day => closed.any(period_end => day <= period_end)) {
    return Refusal { code: "period_closed" }
  }

  _ = books_on(last_day, without_amounts(steps)) catch Impossible(short) {
    step = short.step
    if step.id != id {
      later = "entry {step.id} ({step.kind.name}, recorded by {step.company})"
      return Refusal {
        code: "breaks_later_entry",
        message: "{later} would be left without its goods",
      }
    }

    is_return = step.kind is :internal_return | :outside_return
    return Refusal { code: if is_return { "not_returnable" } else { "not_enough_stock" } }
  }

  none
}

// ## The comparison

fn expect_same_books(tax: TestClient, steps: [Step], day: Int) {
  (units, _) = books_on(day, steps)
  expect helpers.profit(tax, "01-0{day}") == profit_in(units)

  var listed = List<(Text, Text, Int, Int, Int)>()
  stock = json.parse(tax.get("/stock?date=2027-01-0{day}").body)
  for layer in stock.at("items").items() {
    quantity = layer.at("quantity").int()
    amounts = [
      layer.at("book_value"),
      layer.at("breakdown").at("original_cost"),
      layer.at("breakdown").at("added_cost"),
    ]
    each = amounts.map(amount => evenly(amount.decode<Cents>().units, quantity))
    listed.grow_by(
      quantity,
      (layer.at("company").text(), layer.at("item").text(), each[0], each[1], each[2]),
    )
  }

  expect listed
    == units.map(unit => (unit.company, unit.item, unit.worth(), unit.original, unit.added))
}

test "the server agrees with the model, whatever order entries are recorded, corrected and closed in" {
  set_time_limit(5m)
  seed = each(0..24)
  with_server(() => {
    var group = Group(seed, :even, if seed < 16 { trades.wide } else { trades.narrow })
    for turn in 0..150 {
      group.act()
      expect_same_books(group.tax, group.steps, 1 + turn % last_day)
    }

    for day in 1..=last_day { expect_same_books(group.tax, group.steps, day) }
    group.finish()
  })
}
