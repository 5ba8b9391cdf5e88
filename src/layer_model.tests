// The second of two slow models that the server is compared with, for amounts that don't divide
// evenly. It follows whole layers, since they're what gets rounded. It's written from the spec,
// README.md and NOTES.md, and calls neither the code nor the model in unit_model.tests.
import json { Json }
import keys
import server/scenarios
import ./helpers { with_server }
import ./random_journals { Group }
import ./steps { Cents, Place, Step, companies, last_day }
import ./trades

with scenarios
with Keys, keys.KeyChecks = helpers.test_keys()

// ## The model

data Margin { seller: Text, amount: Int, shipment: Int? = none, age_before: Place = (0, 0, 0) }
data Worth { original: Int = 0, added: Int = 0, margins: List<Margin> = [] }
data Lot { company: Text, item: Text, age: Place, arrival: Place, quantity: Int, worth: Worth }

data Outcome {
  out: Worth = Worth {},
  booked: Int = 0,
  reversed: Int = 0,
  back: Worth? = none,
  exchanged: Worth? = none,
}

// The lots that a customer still has, in the order that the sale took them.
data Sale { id: Int, lots: List<Lot> }

fn Worth.total(self) -> Int { @original + @added + @margins.sum(margin => margin.amount) }

// Half a cent is rounded away from zero.
fn nearest(amount: Int, part: Int, whole: Int) -> Int {
  amount.sign() * ((2 * amount.abs() * part + whole) / (2 * whole))
}

// Takes `part` out of `whole` units' worth, and leaves the rest.
fn Worth.take_share(edit self, part: Int, whole: Int) -> Worth {
  amounts = [@original, @added] + @margins.map(margin => margin.amount)
  shares = List.filled_by(amounts.size, at => {
    nearest(amounts[..at + 1].sum(), part, whole) - nearest(amounts[..at].sum(), part, whole)
  })

  var taken = Worth { original: shares[0], added: shares[1] }
  @original -= taken.original
  @added -= taken.added
  for at in 0..@margins.size {
    taken.margins.push(Margin { ..@margins[at], amount: shares[2 + at] })
    @margins[at].amount -= shares[2 + at]
  }

  taken
}

fn together(lots: [Lot]) -> Worth {
  var by_seller = Map<Text, Int>()
  for margin in lots.flat_map(lot => lot.worth.margins) {
    by_seller.get_or_insert(margin.seller, 0) += margin.amount
  }

  Worth {
    original: lots.sum(lot => lot.worth.original),
    added: lots.sum(lot => lot.worth.added),
    margins: by_seller.map((seller, amount) => Margin { seller, amount }),
  }
}

fn Lot.shipment(self) -> Int? { @worth.margins.last()?.shipment }

// The lots are in the order that they'll be used.
type World { lots: List<Lot> = [], sales: List<Sale> = [], outcomes: Map<Int, Outcome> = Map() }

fn World.take_oldest(
  edit self,
  step: Step,
  item: Str,
  quantity: Int,
  shipment: Int? = none,
) -> List<Lot> {
  var taken = List<Lot>(), needed = quantity
  for edit lot in @lots {
    if needed == 0 or lot.company != step.company or lot.item != item { continue }
    if shipment is not none and lot.shipment() != shipment { continue }
    part = lot.take_part(needed)
    needed -= part.quantity
    taken.push(part)
  }

  expect needed == 0
  @lots.retain(lot => lot.quantity > 0)
  taken
}

fn World.make(edit self, step: Step, worth: Worth) {
  place = (step.day, step.id, 0)
  @lots.push(Lot {
    company: step.company,
    item: step.item,
    age: place,
    arrival: place,
    quantity: step.quantity,
    worth: Worth { ..worth, added: worth.added + step.added },
  })
}

fn World.internal_return(edit self, step: Step) -> Outcome {
  in_stock = @lots.filter(lot => lot.shipment() == step.shipment).sum(lot => lot.quantity)
  goods = @take_oldest(step, step.item, min(in_stock, step.quantity), step.shipment)
  if in_stock >= step.quantity { return @send(step, goods) }

  var back = List<Lot>(), exchanged = List<Lot>(), needed = step.quantity - in_stock
  for at in reverse 0..@sales.size {
    before = needed
    for place in reverse 0..@sales[at].lots.size {
      edit lot = @sales[at].lots[place]
      if needed == 0 or lot.shipment() != step.shipment { continue }
      part = lot.take_part(needed)
      needed -= part.quantity
      back.push(part)
    }

    instead = @take_oldest(step, step.item, before - needed)
    @sales[at].lots = @sales[at].lots.filter(lot => lot.quantity > 0) + instead
    exchanged.extend(instead)
  }

  expect needed == 0
  Outcome { ..@send(step, goods + back), back: together(back), exchanged: together(exchanged) }
}

fn World.send(edit self, step: Step, goods: [Lot]) -> Outcome {
  var outcome = Outcome { out: together(goods) }
  for at, sent in goods {
    arrival = (step.day, step.id, at)
    var lot = Lot { ..sent, company: step.to, age: arrival, arrival }
    if step.kind is :internal_return {
      margin = lot.worth.margins.pop() else panic("it was shipped")
      lot.age = margin.age_before
      outcome.reversed += margin.amount
    } else {
      amount = spread(step.price, goods, at) - sent.worth.total()
      lot.worth.margins.push(Margin {
        seller: step.company,
        amount,
        shipment: step.id,
        age_before: sent.age,
      })

      lot.worth.added += spread(step.added, goods, at)
      outcome.booked += amount
    }

    @lots.push(lot)
  }

  outcome
}

// Takes up to `needed` units out of the lot.
fn Lot.take_part(edit self, needed: Int) -> Lot {
  units = min(needed, @quantity)
  worth = @worth.take_share(units, @quantity)
  @quantity -= units
  Lot { ..self, quantity: units, worth }
}

fn World.outside_return(edit self, step: Step) -> Outcome {
  edit sale = @sales.first_where(each => each.id == step.sale) else panic("it was accepted")
  var back = List<Lot>(), needed = step.quantity
  while needed > 0 {
    lot = sale.lots[sale.lots.size - 1].take_part(needed)
    sale.lots.retain(each => each.quantity > 0)
    needed -= lot.quantity
    back.push(Lot { ..lot, arrival: (step.day, step.id, back.size) })
  }

  @lots.extend(back)
  Outcome { back: together(back) }
}

// One lot's share of an amount that's spread over the units of them all.
fn spread(amount: Int, lots: [Lot], at: Int) -> Int {
  (before, whole) = (lots[..at].sum(lot => lot.quantity), lots.sum(lot => lot.quantity))
  nearest(amount, before + lots[at].quantity, whole) - nearest(amount, before, whole)
}

fn World.post(edit self, step: Step) -> Outcome {
  match step.kind {
    :purchase => {
      @make(step, Worth { original: step.price })
      Outcome {}
    }
    :internal_sale => @send(step, @take_oldest(step, step.item, step.quantity))
    :internal_return => @internal_return(step)
    :assembly => {
      var used = List<Lot>()
      for part in step.parts { used.append(@take_oldest(step, part.item, part.quantity)) }
      @make(step, together(used))
      Outcome { out: together(used) }
    }
    :outside_sale | :write_off => {
      lots = @take_oldest(step, step.item, step.quantity)
      if step.kind is :outside_sale { @sales.push(Sale { id: step.id, lots }) }
      Outcome { out: together(lots) }
    }
    :outside_return => @outside_return(step)
  }
}

fn world_on(day: Int, steps: [Step]) -> World {
  var world = World {}
  for step in steps.filter(each => each.day <= day).sorted_by(each => (each.day, each.id)) {
    outcome = world.post(step)
    world.outcomes[step.id] = outcome
    world.lots.sort_by(lot => (lot.company[..], lot.item[..], lot.age, lot.arrival))
  }

  world
}

// ## The comparison

data ShownMarkup { booked_by: Text, amount: Cents, shipment: Int? }
data Breakdown { original_cost: Cents, added_cost: Cents, markups: List<ShownMarkup> }

fn Worth.shown(self) -> Breakdown {
  markups = @margins.map(margin => ShownMarkup {
    booked_by: margin.seller,
    amount: Cents.units(margin.amount),
    shipment: margin.shipment,
  })

  Breakdown { original_cost: Cents.units(@original), added_cost: Cents.units(@added), markups }
}

data ShownLayer is Json {
  company: Text,
  item: Text,
  entry: Int,
  in_stock_since: Text,
  quantity: Int,
  book_value: Cents,
  breakdown: Breakdown?,
}

fn Lot.shown(self) -> ShownLayer {
  ShownLayer {
    company: @company,
    item: @item,
    entry: @arrival.1,
    in_stock_since: "2027-01-0{@age.0}",
    quantity: @quantity,
    book_value: Cents.units(@worth.total()),
    breakdown: @worth.shown(),
  }
}

data Line { booked_by: Text, held_by: Text, profit: Cents }

data Report is Json {
  total: Cents,
  booked_by: Map<Text, Cents>,
  held_by: Map<Text, Cents>,
  lines: List<Line>,
}

fn World.report(self) -> Report {
  var report = Report { total: 0, booked_by: Map(), held_by: Map(), lines: [] }
  for booked_by in companies {
    for held_by in companies {
      margins = together(@lots.filter(lot => lot.company == held_by)).margins
      profit = Cents.units(margins.first_where(margin => margin.seller == booked_by)?.amount else 0)
      if profit == 0 { continue }
      report.total += profit
      report.booked_by.get_or_insert(booked_by, 0) += profit
      report.held_by.get_or_insert(held_by, 0) += profit
      report.lines.push(Line { booked_by, held_by, profit })
    }
  }

  report
}

fn expect_same_books(group: Group, day: Int) {
  world = world_on(day, group.steps)
  expect json.decode<Report>(group.tax.get("/profit-in-stock?period_end=2027-01-0{day}").body)
    == world.report()
  expect group.tax.get("/stock?date=2027-01-0{day}").json_at("items")
    == json.encode(world.lots.map(lot => lot.shown()))
}

data Goods { book_value: Cents, breakdown: Breakdown }

fn Worth.goods(self) -> Goods {
  Goods { book_value: Cents.units(@total()), breakdown: @shown() }
}

data Effect is Json {
  goods_out: Goods,
  markup_booked: Cents,
  markup_reversed: Cents,
  goods_back: Goods?,
  goods_exchanged: Goods?,
}

data Valued { book_value: Cents }

fn Worth.valued(self) -> Valued { Valued { book_value: Cents.units(@total()) } }

data Ledger is Json {
  goods_out: Valued? = none,
  markup_booked: Cents? = none,
  markup_reversed: Cents? = none,
  goods_back: Valued? = none,
  goods_exchanged: Valued? = none,
}

// What that company's accountant gets of an effect, or none if they can't see the entry.
fn Outcome.for_ledger(self, step: Step, company: Str) -> Ledger? {
  whole = Ledger {
    goods_out: @out.valued(),
    markup_booked: Cents.units(@booked),
    markup_reversed: Cents.units(@reversed),
    goods_back: @back?.valued(),
    goods_exchanged: @exchanged?.valued(),
  }

  match step.kind {
    :internal_return if company == step.company => Ledger { ..whole, markup_reversed: none }
    :internal_return if company == step.to => Ledger { ..whole, goods_exchanged: none }
    :internal_sale if company == step.to => Ledger { markup_reversed: whole.markup_reversed }
    else => if company == step.company { whole } else { none }
  }
}

fn expect_same_ledgers(group: Group) {
  world = world_on(last_day, group.steps)
  for step in group.steps {
    outcome = world.outcomes.get(step.id) else panic("every step is posted")
    for company in companies {
      reply = group.accountant(company).get("/entries/{step.id}/effect")
      match outcome.for_ledger(step, company) {
        some(ledger) => expect reply.body == json.encode(ledger)
        none => expect reply.status() == 404
      }
    }
  }
}

fn expect_same_effects_and_holdings(group: Group) {
  world = world_on(last_day, group.steps)
  for id, outcome in world.outcomes {
    expect json.decode<Effect>(group.tax.get("/entries/{id}/effect").body) == Effect {
      goods_out: outcome.out.goods(),
      markup_booked: Cents.units(outcome.booked),
      markup_reversed: Cents.units(outcome.reversed),
      goods_back: outcome.back?.goods(),
      goods_exchanged: outcome.exchanged?.goods(),
    }
  }

  for company in companies {
    own = world.lots.filter(lot => lot.company == company)
    expect group.accountant(company).get("/stock").json_at("items")
      == json.encode(own.map(lot => ShownLayer { ..lot.shown(), breakdown: none }))
  }
}

test "odd cents come out as in the model, in every layer, effect and report" {
  set_time_limit(5m)
  seed = each(0..20)
  with_server(() => {
    var group = Group(seed, :odd, if seed < 12 { trades.wide } else { trades.narrow })
    for turn in 1..=180 {
      group.act()
      expect_same_books(group, 1 + turn % last_day)
      if turn % 45 == 0 { expect_same_effects_and_holdings(group) }
    }

    for day in 1..=last_day { expect_same_books(group, day) }
    expect_same_ledgers(group)
    group.finish()
    outcomes = world_on(last_day, group.steps).outcomes.values()
    if seed >= 12 {
      expect outcomes.count(each => each.exchanged is not none) > 0
    }
  })
}

// The items that a change to the journal names, and those that they're ever made into.
fn items_reached(before: [Step], after: [Step]) -> Set<Text> {
  var reached = Set<Text>()
  for step in before + after {
    if before.has(step) and after.has(step) { continue }
    reached.add(step.item)
    if step.kind is :assembly { reached.extend(step.parts.map(part => part.item)) }
  }

  loop {
    made = after.first_where(step => {
      step.kind is :assembly
        and not reached.has(step.item)
        and step.parts.any(part => reached.has(part.item))
    }) else return reached

    reached.add(made.item)
  }
}

test "in a factory, a write gives the model's books, and leaves alone the items that it can't reach" {
  set_time_limit(5m)
  seed = each(0..12)
  with_server(() => {
    var group = Group(seed, :odd, trades.factory)
    for turn in 1..=300 {
      before = copy group.steps
      group.act()
      if Set.of(group.steps) != Set.of(before) {
        expect items_reached(before, group.steps).has_all(Set.of(helpers.items_written()))
      }

      expect_same_books(group, 1 + turn % last_day)
      if turn % 60 == 0 { expect_same_effects_and_holdings(group) }
    }

    for day in 1..=last_day { expect_same_books(group, day) }
    expect group.steps.count(step => step.kind is :assembly) >= 15
  })
}

test "in a pool, every shipment's markup is the model's, and the database only adds up a few" {
  set_time_limit(5m)
  seed = each(0..6)
  with_server(() => {
    var group = Group(seed, :odd, trades.pool), longest = 0
    for turn in 1..=240 {
      group.act()
      expect helpers.most_markups_in_json() <= 10
      if turn % 5 != 0 { continue }
      expect_same_books(group, last_day)
      for lot in world_on(last_day, group.steps).lots {
        longest = max(longest, lot.worth.margins.size)
      }
    }

    for day in 1..=last_day { expect_same_books(group, day) }
    expect_same_effects_and_holdings(group)
    expect longest > 10
  })
}
