// Compares the server with a slow model, which follows every unit by itself and starts again from
// the first entry each time. It's written from the spec and NOTES.md, and calls none of the code.
//
// It needs amounts that divide evenly. cents.tests plays the same game with odd ones.
import json
import keys
import random
import server/scenarios { Reply, TestClient }
import ./helpers { Part, add_company, add_tax_team, outcome, with_server }

with scenarios
with Keys, keys.KeyChecks = helpers.test_keys()

pub const companies: List<Text> = ["DE", "FR", "US"]
const items: List<Text> = ["HOSE", "PUMP", "SEAL", "SKID", "RIG"]
pub const last_day = 6

// ## The model

pub type Kind =
  | purchase
  | internal_sale
  | internal_return
  | assembly
  | outside_sale
  | write_off
  | outside_return

// Amounts are in cents, for the whole quantity. Only an assembly has `parts`.
pub data Step {
  id: Int,
  day: Int,
  kind: Kind,
  company: Text,
  to: Text,
  item: Text,
  quantity: Int,
  price: Int,
  added: Int,
  shipment: Int,
  sale: Int,
  parts: List<Part>,
}

pub type Place = (Int, Int, Int)  // A day, an entry, and a position in that entry.
data Margin { seller: Text, amount: Int, shipment: Int?, age_before: Place }

data Unit {
  company: Text,
  item: Text,
  age: Place,
  arrival: Place,
  original: Int,
  added: Int,
  margins: List<Margin>,
}

fn Unit.worth(self) -> Int { @original + @added + @margins.sum(margin => margin.amount) }

data Impossible { step: Step }

// The units that a customer still has, in the order that the sale took them.
data Sale { id: Int, company: Text, item: Text, units: List<Unit> = [] }

fn Unit.can_go_back(self, step: Step) -> Bool {
  @company == step.company
    and @item == step.item
    and @margins.last() is some(last)
    and last.shipment == step.shipment
    and last.seller == step.to
}

fn take_oldest(edit units: List<Unit>, step: Step, item: Str) -> Unit {
  units.sort_by(unit => (unit.age, unit.arrival))
  at = units.find_where(unit => unit.company == step.company and unit.item == item)
  units.remove(at else fail Impossible { step })
}

fn evenly(amount: Int, among: Int) -> Int {
  expect amount % among == 0
  amount / among
}

fn make(step: Step, original: Int, parts: [Unit]) -> List<Unit> {
  place = (step.day, step.id, 0)
  margins = parts.flat_map(part => part.margins).map(margin => {
    Margin { ..margin, amount: evenly(margin.amount, step.quantity), shipment: none }
  })

  unit = Unit {
    company: step.company,
    item: step.item,
    age: place,
    arrival: place,
    original: evenly(original + parts.sum(part => part.original), step.quantity),
    added: evenly(step.added + parts.sum(part => part.added), step.quantity),
    margins,
  }

  List.filled(step.quantity, unit)
}

// The units of an internal return. Any that aren't in stock come out of sales, by exchange.
fn take_returned(edit units: List<Unit>, edit sales: List<Sale>, step: Step) -> List<Unit> {
  units.sort_by(unit => (unit.age, unit.arrival))
  var taken = List<Unit>()
  while taken.size < step.quantity {
    taken.push(units.remove(units.find_where(unit => unit.can_go_back(step)) else break))
  }

  for at in reverse 0..sales.size {
    edit sale = sales[at]
    before = taken.size
    while taken.size < step.quantity {
      last = sale.units.find_last_where(unit => unit.can_go_back(step)) else break
      taken.push(sale.units.remove(last))
    }

    sale.take_from(edit units, step, taken.size - before, first: before)
  }

  if taken.size < step.quantity { fail Impossible { step } }
  taken
}

fn send(edit units: List<Unit>, step: Step, goods: [Unit]) {
  var layers = List<Place>()
  for sent in goods {
    var unit = sent
    layers.push_unique(unit.arrival)
    unit.company = step.to
    unit.arrival = (step.day, step.id, layers.size)
    if step.kind is :internal_return {
      unit.age = (unit.margins.pop() else panic("it was shipped")).age_before
    } else {
      amount = evenly(step.price, step.quantity) - unit.worth()
      unit.margins.push(Margin {
        seller: step.company,
        amount,
        shipment: step.id,
        age_before: unit.age,
      })

      unit.added += evenly(step.added, step.quantity)
      unit.age = unit.arrival
    }

    units.push(unit)
  }
}

// `first` keeps these layers apart from those that the step has given other sales.
fn Sale.take_from(edit self, edit units: List<Unit>, step: Step, quantity: Int, first: Int = 0) {
  var layers = List<Place>()
  for _ in 0..quantity {
    unit = take_oldest(edit units, step, @item)
    layers.push_unique(unit.arrival)
    @units.push(Unit { ..unit, arrival: (step.day, step.id, first + layers.size) })
  }
}

fn bring_back(edit units: List<Unit>, edit sales: List<Sale>, step: Step) {
  edit sale = sales.first_where(each => {
    each.id == step.sale and each.company == step.company and each.item == step.item
  }) else fail Impossible { step }

  var layers = List<Place>()
  for _ in 0..step.quantity {
    unit = sale.units.pop() else fail Impossible { step }
    layers.push_unique(unit.arrival)
    units.push(Unit { ..unit, arrival: (step.day, step.id, layers.size) })
  }
}

// Returns the units at the end of `day`, in the order that they'll be used, and the sales.
fn books_on(day: Int, steps: [Step]) -> (List<Unit>, List<Sale>) {
  var units = List<Unit>(), sales = List<Sale>()
  for step in steps.filter(each => each.day <= day).sorted_by(each => (each.day, each.id)) {
    match step.kind {
      :purchase => units.append(make(step, step.price, []))
      :internal_sale => {
        goods = List.filled_by(step.quantity, _ => take_oldest(edit units, step, step.item))
        send(edit units, step, goods)
      }
      :internal_return => {
        goods = take_returned(edit units, edit sales, step)
        send(edit units, step, goods)
      }
      :assembly => {
        var parts = List<Unit>()
        for part in step.parts {
          for _ in 0..part.quantity { parts.push(take_oldest(edit units, step, part.item)) }
        }

        units.append(make(step, 0, parts))
      }
      :outside_sale => {
        var sale = Sale { id: step.id, company: step.company, item: step.item }
        sale.take_from(edit units, step, step.quantity)
        sales.push(sale)
      }
      :write_off => for _ in 0..step.quantity { _ = take_oldest(edit units, step, step.item) }
      :outside_return => bring_back(edit units, edit sales, step)
    }
  }

  (units.sorted_by(unit => (unit.company[..], unit.item[..], unit.age, unit.arrival)), sales)
}

// No refusal depends on an amount, and nor does which units go where.
fn without_amounts(steps: [Step]) -> List<Step> {
  steps.map(step => Step { ..step, price: 0, added: 0 })
}

data Refusal { code: Text, message: Text? = none }

// How a write is refused, if it would make the journal `steps`. It changes the entry `id`, whose
// dates before and after are `days`.
fn refusal(steps: [Step], id: Int, days: [Int], closed: [Int]) -> Refusal? {
  if days.any(day => closed.any(period_end => day <= period_end)) {
    return Refusal { code: "period_closed" }
  }

  _ = books_on(last_day, without_amounts(steps)) catch Impossible(short) {
    step = short.step
    if step.id != id {
      later = "entry {step.id} ({step.kind.name}, recorded by {step.company})"
      return Refusal {
        code: "breaks_later_entry",
        message: "{later} would be left without its goods",
      }
    }

    is_return = step.kind is :internal_return | :outside_return
    return Refusal { code: if is_return { "not_returnable" } else { "not_enough_stock" } }
  }

  none
}

fn profit_in(units: [Unit]) -> List<Text> {
  var lines = List<Text>()
  for seller in companies {
    for holder in companies {
      margins = units.filter(unit => unit.company == holder).flat_map(unit => unit.margins)
      profit = margins.filter(margin => margin.seller == seller).sum(margin => margin.amount)
      if profit != 0 { lines.push("{seller} in {holder}: {Cents.units(profit)}") }
    }
  }

  lines
}

// ## The comparison

fn Step.body(self) -> Text {
  start = json.object()
    .put("type", @kind.name)
    .put("date", "2027-01-0{@day}")
    .put("item", @item)
    .put("quantity", @quantity)
  (price, added) = (Cents.units(@price), Cents.units(@added))
  match @kind {
    :purchase => start.put("cost", price).put("added_cost", added).finish()
    :internal_sale => start.put("to", @to).put("price", price).put("added_cost", added).finish()
    :internal_return => start.put("to", @to).put("shipment", @shipment).finish()
    :assembly => start.put("parts", @parts).put("added_cost", added).finish()
    :outside_sale | :write_off => start.finish()
    :outside_return => start.put("sale", @sale).finish()
  }
}

const kinds: List<Kind> = [
  :purchase,
  :purchase,
  :purchase,
  :internal_sale,
  :internal_sale,
  :internal_sale,
  :internal_sale,
  :internal_return,
  :internal_return,
  :internal_return,
  :assembly,
  :assembly,
  :outside_sale,
  :outside_sale,
  :outside_sale,
  :write_off,
  :outside_return,
  :outside_return,
]

const supplier_kinds: List<Kind> = [:purchase, :internal_sale]

const dealer_kinds: List<Kind> = [
  :purchase,
  :outside_sale,
  :outside_sale,
  :outside_sale,
  :internal_return,
  :internal_return,
  :internal_return,
  :outside_return,
  :outside_return,
]

const factory_kinds: List<Kind> = [:purchase, :assembly]
const pool_kinds: List<Kind> = [:internal_sale]

pub type Amounts = even | odd

// In a narrow trade, DE mostly supplies FR with one item, and the dates drift forward. So the same
// goods are sold and brought back many times over. A factory has more items and more assemblies,
// whose parts mostly have nothing else to do with each other. In a pool, DE and FR mostly sell the
// same few units back and forth.
pub type Trade = wide | narrow | factory | pool

fn first_busy_day(steps: [Step]) -> Int { min(1 + steps.size / 30, last_day - 2) }

fn random_step(
  edit rng: random.Rng,
  amounts: Amounts,
  trade: Trade,
  company: Text,
  id: Int,
  steps: [Step],
) -> Step {
  choices = if trade is :wide { 2 } else { 1 }
  mix = if trade is :factory {
    if rng.below(2) == 0 { kinds } else { factory_kinds }
  } else if trade is :pool {
    if steps.is_empty() or rng.below(4) == 0 { kinds } else { pool_kinds }
  } else if trade is :wide or rng.below(5) == 0 {
    kinds
  } else if company == "DE" {
    supplier_kinds
  } else {
    dealer_kinds
  }

  kind = mix[rng.below(mix.size)]
  bought = if trade is :factory { 10 } else { 4 }
  few = if kind is :purchase { bought } else if kind is :internal_sale { 3 } else { 2 }
  limit = [12, 100_000, 10_000_000_000_000][rng.below(3)]
  (most, price, added) = match amounts {
    :even => (few, (12 * rng.below(20)) << 16, (12 * rng.below(3)) << 16)
    :odd => (2 * few - 1, rng.below(limit), rng.below(2) * rng.below(limit))
  }

  item_choices = if trade is :factory { items.size } else { choices }
  is_product = trade is :factory and kind is :assembly and rng.below(4) > 0
  step = Step {
    id,
    day: match trade {
      :wide | :factory => 1 + rng.below(last_day)
      :narrow => first_busy_day(steps) + rng.below(3)
      :pool => first_busy_day(steps) + if rng.below(8) == 0 { 0 } else { 1 }
    },
    kind,
    company,
    to: companies.filter(each => each != company)[rng.below(choices)],
    item: items[if is_product { 3 + rng.below(2) } else { rng.below(item_choices) }],
    quantity: 1 + rng.below(most),
    price,
    added,
    shipment: 0,
    sale: 0,
    parts: List.filled_by(1 + rng.below(if trade is :factory { 4 } else { 2 }), _ => Part {
      item: items[rng.below(item_choices)],
      quantity: 1 + rng.below(2),
    }),
  }

  if trade is :pool and kind is :internal_sale {
    held = books_on(step.day, without_amounts(steps)).0.count(unit => unit.company == company)
    return Step { ..step, quantity: max(1, held - rng.below(2)) }
  }

  if kind is :outside_return {
    // Now and then it names an entry of any kind, of any company's.
    is_careless = rng.below(8) == 0
    own = steps.filter(
      each => is_careless or (each.kind is :outside_sale and each.company == company)
    )
    named = rng.choice(own) else return step
    return Step { ..step, day: max(step.day, named.day), item: named.item, sale: named.id }
  }

  if kind is not :internal_return { return step }
  var received = steps.filter(each => each.kind is :internal_sale and each.to == company)
  if trade is :narrow {
    // These shipments may need an exchange.
    sold = books_on(last_day, without_amounts(steps)).1.flat_map(each => each.units)
    received.retain(each => sold.any(unit => unit.margins.last()?.shipment == each.id))
  }

  sale = rng.choice(received) else return step
  Step {
    ..step,
    day: max(step.day, sale.day),
    to: sale.company,
    item: sale.item,
    shipment: sale.id,
  }
}

fn expect_same_books(tax: TestClient, steps: [Step], day: Int) {
  (units, _) = books_on(day, steps)
  expect helpers.profit(tax, "01-0{day}") == profit_in(units)

  var listed = List<(Text, Text, Int, Int, Int)>()
  stock = json.parse(tax.get("/stock?date=2027-01-0{day}").body)
  for layer in stock.at("items").items() {
    quantity = layer.at("quantity").int()
    amounts = [
      layer.at("book_value"),
      layer.at("breakdown").at("original_cost"),
      layer.at("breakdown").at("added_cost"),
    ]
    each = amounts.map(amount => evenly(amount.decode<Cents>().units, quantity))
    listed.grow_by(
      quantity,
      (layer.at("company").text(), layer.at("item").text(), each[0], each[1], each[2]),
    )
  }

  expect listed
    == units.map(unit => (unit.company, unit.item, unit.worth(), unit.original, unit.added))
}

pub type Cents = Decimal(2)

const every_outcome: List<Text> = [
  "201", "204", "breaks_later_entry", "not_enough_stock", "not_returnable", "period_closed",
]

// The server's clients, and what it should have kept of their requests.
pub type Group {
  rng: random.Rng,
  amounts: Amounts,
  trade: Trade,
  accountants: List<TestClient>,
  pub tax: TestClient,
  pub steps: List<Step> = [],
  closed: Map<Int, Text> = Map(),  // The report as it was when each period was closed.
  outcomes: Set<Text> = Set(),
}

pub fn Group.new(seed: Int, amounts: Amounts, trade: Trade) -> Group {
  Group {
    rng: random.new(seed),
    amounts,
    trade,
    accountants: companies.map(add_company),
    tax: add_tax_team(),
  }
}

pub fn Group.accountant(self, company: Str) -> TestClient {
  @accountants[companies.find(company) else panic("it's one of them")]
}

fn Group.record(edit self) {
  company = companies[@rng.below(if @trade is :wide { 3 } else { 2 })]
  step = random_step(edit @rng, @amounts, @trade, company, 1 << 40, @steps)
  reply = @accountant(step.company).post("/entries", step.body())
  added = Step { ..step, id: if reply.status() == 201 { reply.int_at("id") } else { step.id } }
  @settle(reply, "201", @steps + [added], added.id, [added.day])
}

fn Group.change(edit self) {
  var others = copy @steps
  before = others.remove(@rng.below(others.size))
  (accountant, path) = (@accountant(before.company), "/entries/{before.id}")
  if @rng.below(3) == 0 {
    @settle(accountant.delete(path), "204", others, before.id, [before.day])
    return
  }

  other = random_step(edit @rng, @amounts, @trade, before.company, before.id, @steps)
  after = match @rng.below(if @trade is :factory { 6 } else { 3 }) {
    0 => Step { ..before, price: other.price }
    1 => Step { ..before, day: other.day }
    2 => other
    3 => Step { ..before, added: other.added, parts: before.parts.reversed() }
    4 => Step { ..before, parts: other.parts[..1] + before.parts[1..] }
    else => Step { ..before, item: other.item }
  }

  reply = accountant.put(path, after.body())
  @settle(reply, "204", others + [after], before.id, [before.day, after.day])
}

fn Group.settle(
  edit self,
  reply: Reply,
  success: Text,
  take next: List<Step>,
  id: Int,
  days: [Int],
) {
  refused = refusal(next, id, days, @closed.keys())
  expected = refused?.code else success
  expect outcome(reply) == expected
  if refused?.message is some(message) {
    expect reply.body == json.object().put("error", message).put("code", expected).finish()
  }

  @outcomes.add(expected)
  if expected == success { @steps = next }
}

fn Group.report(self, day: Int) -> Text {
  @tax.get("/profit-in-stock?period_end=2027-01-0{day}").body
}

fn Group.close(edit self) {
  day = if @trade is :wide | :factory {
    1 + @rng.below(last_day - 1)
  } else {
    first_busy_day(@steps)
  }

  expect outcome(@tax.put("/closed-periods/2027-01-0{day}", "")) == "204"
  report = @report(day)
  expect @closed.get_or_insert(day, report) == report
}

fn Group.reopen(edit self) {
  days = @closed.keys()
  latest = days.max() else return
  day = if @rng.below(4) == 0 { days[0] } else { latest }
  expect @closed.get(day) == @report(day)
  expect outcome(@tax.delete("/closed-periods/2027-01-0{day}"))
    == if day == latest { "204" } else { "period_closed" }
  if day == latest { @closed.retain((period_end, _) => period_end != day) }
}

// Sends a random write or two, and expects the model's answer.
pub fn Group.act(edit self) {
  match @rng.below(15) {
    0 => @close()
    1..=3 => @reopen()
    else => {}
  }

  if @steps.is_empty() or @rng.below(4) > 0 { @record() } else { @change() }
}

pub fn Group.finish(self) {
  for day, report in @closed { expect @report(day) == report }
  expect @outcomes.keys().sorted() == every_outcome
}

test "the server agrees with the model, whatever order entries are recorded, corrected and closed in" {
  set_time_limit(5m)
  seed = each(0..24)
  with_server(() => {
    var group = Group(seed, :even, if seed < 16 { :wide } else { :narrow })
    for turn in 0..150 {
      group.act()
      expect_same_books(group.tax, group.steps, 1 + turn % last_day)
    }

    for day in 1..=last_day { expect_same_books(group.tax, group.steps, day) }
    group.finish()
  })
}
