// Sends the server a random journal, with corrections, deletions and closings, and keeps the steps
// that it accepts. Each model's tests compare the server's books with their own for those steps.
//
// Whichever model that is, unit_model.tests says which writes have to be refused.
import json
import random
import server/scenarios { Reply, TestClient }
import ./helpers { Part, add_company, add_tax_team, outcome }
import ./steps { Kind, Step, companies, last_day }
import ./unit_model

const items: List<Text> = ["HOSE", "PUMP", "SEAL", "SKID", "RIG"]

const kinds: List<Kind> = [
  :purchase,
  :purchase,
  :purchase,
  :internal_sale,
  :internal_sale,
  :internal_sale,
  :internal_sale,
  :internal_return,
  :internal_return,
  :internal_return,
  :assembly,
  :assembly,
  :outside_sale,
  :outside_sale,
  :outside_sale,
  :write_off,
  :outside_return,
  :outside_return,
]

const supplier_kinds: List<Kind> = [:purchase, :internal_sale]

const dealer_kinds: List<Kind> = [
  :purchase,
  :outside_sale,
  :outside_sale,
  :outside_sale,
  :internal_return,
  :internal_return,
  :internal_return,
  :outside_return,
  :outside_return,
]

const factory_kinds: List<Kind> = [:purchase, :assembly]
const pool_kinds: List<Kind> = [:internal_sale]

pub type Amounts = even | odd

// In a narrow trade, DE mostly supplies FR with one item, and the dates drift forward. So the same
// goods are sold and brought back many times over. A factory has more items and more assemblies,
// whose parts mostly have nothing else to do with each other. In a pool, DE and FR mostly sell the
// same few units back and forth.
pub type Trade = wide | narrow | factory | pool

fn first_busy_day(steps: [Step]) -> Int { min(1 + steps.size / 30, last_day - 2) }

fn random_step(
  edit rng: random.Rng,
  amounts: Amounts,
  trade: Trade,
  company: Text,
  id: Int,
  steps: [Step],
) -> Step {
  choices = if trade is :wide { 2 } else { 1 }
  mix = if trade is :factory {
    if rng.below(2) == 0 { kinds } else { factory_kinds }
  } else if trade is :pool {
    if steps.is_empty() or rng.below(4) == 0 { kinds } else { pool_kinds }
  } else if trade is :wide or rng.below(5) == 0 {
    kinds
  } else if company == "DE" {
    supplier_kinds
  } else {
    dealer_kinds
  }

  kind = mix[rng.below(mix.size)]
  bought = if trade is :factory { 10 } else { 4 }
  few = if kind is :purchase { bought } else if kind is :internal_sale { 3 } else { 2 }
  limit = [12, 100_000, 10_000_000_000_000][rng.below(3)]
  (most, price, added) = match amounts {
    :even => (few, (12 * rng.below(20)) << 16, (12 * rng.below(3)) << 16)
    :odd => (2 * few - 1, rng.below(limit), rng.below(2) * rng.below(limit))
  }

  item_choices = if trade is :factory { items.size } else { choices }
  is_product = trade is :factory and kind is :assembly and rng.below(4) > 0
  step = Step {
    id,
    day: match trade {
      :wide | :factory => 1 + rng.below(last_day)
      :narrow => first_busy_day(steps) + rng.below(3)
      :pool => first_busy_day(steps) + if rng.below(8) == 0 { 0 } else { 1 }
    },
    kind,
    company,
    to: companies.filter(each => each != company)[rng.below(choices)],
    item: items[if is_product { 3 + rng.below(2) } else { rng.below(item_choices) }],
    quantity: 1 + rng.below(most),
    price,
    added,
    shipment: 0,
    sale: 0,
    parts: List.filled_by(1 + rng.below(if trade is :factory { 4 } else { 2 }), _ => Part {
      item: items[rng.below(item_choices)],
      quantity: 1 + rng.below(2),
    }),
  }

  if trade is :pool and kind is :internal_sale {
    held = unit_model.units_held(steps, company, step.day)
    return Step { ..step, quantity: max(1, held - rng.below(2)) }
  }

  if kind is :outside_return {
    // Now and then it names an entry of any kind, of any company's.
    is_careless = rng.below(8) == 0
    own = steps.filter(
      each => is_careless or (each.kind is :outside_sale and each.company == company)
    )
    named = rng.choice(own) else return step
    return Step { ..step, day: max(step.day, named.day), item: named.item, sale: named.id }
  }

  if kind is not :internal_return { return step }
  var received = steps.filter(each => each.kind is :internal_sale and each.to == company)
  if trade is :narrow {
    // These shipments may need an exchange.
    sold = unit_model.shipments_sold(steps)
    received.retain(each => sold.has(each.id))
  }

  sale = rng.choice(received) else return step
  Step {
    ..step,
    day: max(step.day, sale.day),
    to: sale.company,
    item: sale.item,
    shipment: sale.id,
  }
}

const every_outcome: List<Text> = [
  "201", "204", "breaks_later_entry", "not_enough_stock", "not_returnable", "period_closed",
]

// The server's clients, and what it should have kept of their requests.
pub type Group {
  rng: random.Rng,
  amounts: Amounts,
  trade: Trade,
  accountants: List<TestClient>,
  pub tax: TestClient,
  pub steps: List<Step> = [],
  closed: Map<Int, Text> = Map(),  // The report as it was when each period was closed.
  outcomes: Set<Text> = Set(),
}

pub fn Group.new(seed: Int, amounts: Amounts, trade: Trade) -> Group {
  Group {
    rng: random.new(seed),
    amounts,
    trade,
    accountants: companies.map(add_company),
    tax: add_tax_team(),
  }
}

pub fn Group.accountant(self, company: Str) -> TestClient {
  @accountants[companies.find(company) else panic("it's one of them")]
}

fn Group.record(edit self) {
  company = companies[@rng.below(if @trade is :wide { 3 } else { 2 })]
  step = random_step(edit @rng, @amounts, @trade, company, 1 << 40, @steps)
  reply = @accountant(step.company).post("/entries", step.body())
  added = Step { ..step, id: if reply.status() == 201 { reply.int_at("id") } else { step.id } }
  @settle(reply, "201", @steps + [added], added.id, [added.day])
}

fn Group.change(edit self) {
  var others = copy @steps
  before = others.remove(@rng.below(others.size))
  (accountant, path) = (@accountant(before.company), "/entries/{before.id}")
  if @rng.below(3) == 0 {
    @settle(accountant.delete(path), "204", others, before.id, [before.day])
    return
  }

  other = random_step(edit @rng, @amounts, @trade, before.company, before.id, @steps)
  after = match @rng.below(if @trade is :factory { 6 } else { 3 }) {
    0 => Step { ..before, price: other.price }
    1 => Step { ..before, day: other.day }
    2 => other
    3 => Step { ..before, added: other.added, parts: before.parts.reversed() }
    4 => Step { ..before, parts: other.parts[..1] + before.parts[1..] }
    else => Step { ..before, item: other.item }
  }

  reply = accountant.put(path, after.body())
  @settle(reply, "204", others + [after], before.id, [before.day, after.day])
}

fn Group.settle(
  edit self,
  reply: Reply,
  success: Text,
  take next: List<Step>,
  id: Int,
  days: [Int],
) {
  refused = unit_model.refusal(next, id, days, @closed.keys())
  expected = refused?.code else success
  expect outcome(reply) == expected
  if refused?.message is some(message) {
    expect reply.body == json.object().put("error", message).put("code", expected).finish()
  }

  @outcomes.add(expected)
  if expected == success { @steps = next }
}

fn Group.report(self, day: Int) -> Text {
  @tax.get("/profit-in-stock?period_end=2027-01-0{day}").body
}

fn Group.close(edit self) {
  day = if @trade is :wide | :factory {
    1 + @rng.below(last_day - 1)
  } else {
    first_busy_day(@steps)
  }

  expect outcome(@tax.put("/closed-periods/2027-01-0{day}", "")) == "204"
  report = @report(day)
  expect @closed.get_or_insert(day, report) == report
}

fn Group.reopen(edit self) {
  days = @closed.keys()
  latest = days.max() else return
  day = if @rng.below(4) == 0 { days[0] } else { latest }
  expect @closed.get(day) == @report(day)
  expect outcome(@tax.delete("/closed-periods/2027-01-0{day}"))
    == if day == latest { "204" } else { "period_closed" }
  if day == latest { @closed.retain((period_end, _) => period_end != day) }
}

// Sends a random write or two, and expects the model's answer.
pub fn Group.act(edit self) {
  match @rng.below(15) {
    0 => @close()
    1..=3 => @reopen()
    else => {}
  }

  if @steps.is_empty() or @rng.below(4) > 0 { @record() } else { @change() }
}

pub fn Group.finish(self) {
  for day, report in @closed { expect @report(day) == report }
  expect @outcomes.keys().sorted() == every_outcome
}
