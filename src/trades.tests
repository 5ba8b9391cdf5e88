// The four kinds of business that a random journal can be of. Each reaches cases that the others
// seldom do.
import random { Rng }
import ./helpers { Part }
import ./steps { Kind, Step, companies, last_day }
import ./unit_model

pub data Trade {
  recorders: List<Text>,
  next_step: fn(edit Rng, Turn) -> Step,
  corrections: List<Correction>,
  day_to_close: fn(edit Rng, [Step]) -> Int,
}

// The entry that's wanted, and the journal so far.
pub data Turn { id: Int, company: Text, amounts: Amounts, steps: [Step] }

// Even amounts divide exactly among any units that they can reach.
pub type Amounts = even | odd

// What a correction changes.
pub type Correction = price | day | everything | added_cost_and_order_of_parts | first_part | item

// ## Wide: three companies record anything, on any day

pub const wide = Trade {
  recorders: companies,
  next_step: wide_step,
  corrections: [:price, :day, :everything],
  day_to_close: close_any_day_but_last,
}

fn wide_step(edit rng: Rng, turn: Turn) -> Step {
  var step = start_step(edit rng, turn, every_kind)
  step.day = 1 + rng.below(last_day)
  items: List<Text> = ["HOSE", "PUMP"]
  choose_goods(edit rng, turn, edit step, Range { buyers: 2, items, parts: items })
  aim_if_return(edit rng, turn, step, turn.shipments())
}

// ## Narrow: DE mostly supplies FR with one item
// The dates drift forward, so the same goods are sold and brought back many times over.

pub const narrow = Trade {
  recorders: ["DE", "FR"],
  next_step: narrow_step,
  corrections: [:price, :day, :everything],
  day_to_close: close_first_busy_day,
}

const supplier_kinds: List<Kind> = [:purchase, :internal_sale]

const dealer_kinds: List<Kind> = [
  :purchase,
  :outside_sale,
  :outside_sale,
  :outside_sale,
  :internal_return,
  :internal_return,
  :internal_return,
  :outside_return,
  :outside_return,
]

fn narrow_step(edit rng: Rng, turn: Turn) -> Step {
  usual_kinds = if turn.company == "DE" { supplier_kinds } else { dealer_kinds }
  kinds = if rng.below(5) == 0 { every_kind } else { usual_kinds }
  var step = start_step(edit rng, turn, kinds)
  step.day = first_busy_day(turn.steps) + rng.below(3)
  choose_goods(edit rng, turn, edit step, Range {})

  // An internal return is of a shipment that may need an exchange.
  var shipments = turn.shipments()
  if step.kind is :internal_return {
    sold = unit_model.shipments_sold(turn.steps)
    shipments.retain(shipment => sold.has(shipment.id))
  }

  aim_if_return(edit rng, turn, step, shipments)
}

// ## Factory: more items, and more assemblies
// Their parts mostly have nothing else to do with each other.

pub const factory = Trade {
  recorders: ["DE", "FR"],
  next_step: factory_step,
  corrections: Correction.all,
  day_to_close: close_any_day_but_last,
}

const factory_kinds: List<Kind> = [:purchase, :assembly]
const factory_products: List<Text> = ["SKID", "RIG"]
const factory_items: List<Text> = ["HOSE", "PUMP", "SEAL", "SKID", "RIG"]

fn factory_step(edit rng: Rng, turn: Turn) -> Step {
  kinds = if rng.below(2) == 0 { every_kind } else { factory_kinds }
  var step = start_step(edit rng, turn, kinds)
  makes_product = step.kind is :assembly and rng.below(4) > 0
  step.day = 1 + rng.below(last_day)
  choose_goods(edit rng, turn, edit step, Range {
    items: if makes_product { factory_products } else { factory_items },
    parts: factory_items,
    most_parts: 4,
    most_bought: 10,
  })

  aim_if_return(edit rng, turn, step, turn.shipments())
}

// ## Pool: DE and FR mostly sell the same few units back and forth

pub const pool = Trade {
  recorders: ["DE", "FR"],
  next_step: pool_step,
  corrections: [:price, :day, :everything],
  day_to_close: close_first_busy_day,
}

const pool_kinds: List<Kind> = [:internal_sale]

fn pool_step(edit rng: Rng, turn: Turn) -> Step {
  kinds = if turn.steps.is_empty() or rng.below(4) == 0 { every_kind } else { pool_kinds }
  var step = start_step(edit rng, turn, kinds)
  step.day = first_busy_day(turn.steps) + if rng.below(8) == 0 { 0 } else { 1 }
  choose_goods(edit rng, turn, edit step, Range {})

  // A sale is of nearly all that the seller holds, so the lists of markups grow long.
  if step.kind is :internal_sale {
    held = unit_model.units_held(turn.steps, turn.company, step.day)
    step.quantity = max(1, held - rng.below(2))
  }

  aim_if_return(edit rng, turn, step, turn.shipments())
}

// ## What the trades share

// A kind that's listed more often is drawn more often.
const every_kind: List<Kind> = [
  :purchase,
  :purchase,
  :purchase,
  :internal_sale,
  :internal_sale,
  :internal_sale,
  :internal_sale,
  :internal_return,
  :internal_return,
  :internal_return,
  :assembly,
  :assembly,
  :outside_sale,
  :outside_sale,
  :outside_sale,
  :write_off,
  :outside_return,
  :outside_return,
]

pub fn pick<T: Copy>(edit rng: Rng, choices: [T]) -> T { choices[rng.below(choices.size)] }

// It moves on as the journal grows.
fn first_busy_day(steps: [Step]) -> Int { min(1 + steps.size / 30, last_day - 2) }

fn close_first_busy_day(edit _rng: Rng, steps: [Step]) -> Int { first_busy_day(steps) }
fn close_any_day_but_last(edit rng: Rng, _steps: [Step]) -> Int { 1 + rng.below(last_day - 1) }

// Chooses the kind and the amounts, and leaves the day and the goods to its caller.
fn start_step(edit rng: Rng, turn: Turn, kinds: [Kind]) -> Step {
  kind = pick(edit rng, kinds)
  limit = pick(edit rng, [12, 100_000, 10_000_000_000_000])
  (price, added) = match turn.amounts {
    :even => ((12 * rng.below(20)) << 16, (12 * rng.below(3)) << 16)
    :odd => (rng.below(limit), rng.below(2) * rng.below(limit))
  }

  Step { id: turn.id, kind, company: turn.company, price, added }
}

// What a step's goods are chosen from. They go to one of the first `buyers` other companies.
data Range {
  buyers: Int = 1,
  items: List<Text> = ["HOSE"],
  parts: List<Text> = ["HOSE"],
  most_parts: Int = 2,
  most_bought: Int = 4,
}

fn choose_goods(edit rng: Rng, turn: Turn, edit step: Step, range: Range) {
  most_if_even = match step.kind {
    :purchase => range.most_bought
    :internal_sale => 3
    else => 2
  }

  most = if turn.amounts is :even { most_if_even } else { 2 * most_if_even - 1 }
  step.to = pick(edit rng, companies.filter(each => each != turn.company)[..range.buyers])
  step.item = pick(edit rng, range.items)
  step.quantity = 1 + rng.below(most)
  step.parts = List.filled_by(1 + rng.below(range.most_parts), _ => Part {
    item: pick(edit rng, range.parts),
    quantity: 1 + rng.below(2),
  })
}

// Those that the company has received.
fn Turn.shipments(self) -> List<Step> {
  @steps.filter(each => each.kind is :internal_sale and each.to == @company)
}

// Has an internal return name one of `shipments`, and an outside return one of the company's sales.
fn aim_if_return(edit rng: Rng, turn: Turn, step: Step, shipments: [Step]) -> Step {
  match step.kind {
    :internal_return => {
      named = rng.choice(shipments) else return step
      day = max(step.day, named.day)
      Step { ..step, day, to: named.company, item: named.item, shipment: named.id }
    }
    :outside_return => {
      // Now and then it names an entry of any kind, of any company's.
      is_careless = rng.below(8) == 0
      sales = turn.steps.filter(
        each => is_careless or (each.kind is :outside_sale and each.company == turn.company)
      )
      named = rng.choice(sales) else return step
      Step { ..step, day: max(step.day, named.day), item: named.item, sale: named.id }
    }
    else => step
  }
}
