// Sends the server a random journal, with corrections, deletions and closings, and keeps the steps
// that it accepts. Each model's tests compare the server's books with their own for those steps.
//
// Whichever model that is, unit_model.tests says which writes have to be refused.
import json
import random
import server/scenarios { Reply, TestClient }
import ./helpers { add_company, add_tax_team, outcome }
import ./steps { Step, companies }
import ./trades { Amounts, Trade, Turn, pick }
import ./unit_model

const every_outcome: List<Text> = [
  "201", "204", "breaks_later_entry", "not_enough_stock", "not_returnable", "period_closed",
]

// The server's clients, and what it should have kept of their requests.
pub type Group {
  rng: random.Rng,
  amounts: Amounts,
  trade: Trade,
  accountants: List<TestClient>,
  pub tax: TestClient,
  pub steps: List<Step> = [],
  closed: Map<Int, Text> = Map(),  // The report as it was when each period was closed.
  outcomes: Set<Text> = Set(),
}

pub fn Group.new(seed: Int, amounts: Amounts, trade: Trade) -> Group {
  Group {
    rng: random.new(seed),
    amounts,
    trade,
    accountants: companies.map(add_company),
    tax: add_tax_team(),
  }
}

pub fn Group.accountant(self, company: Str) -> TestClient {
  @accountants[companies.find(company) else panic("it's one of them")]
}

fn Group.random_step(edit self, company: Str, id: Int) -> Step {
  @trade.next_step(edit @rng, Turn { id, company, amounts: @amounts, steps: @steps })
}

fn Group.record(edit self) {
  company = pick(edit @rng, @trade.recorders)
  step = @random_step(company, 1 << 40)
  reply = @accountant(step.company).post("/entries", step.body())
  added = Step { ..step, id: if reply.status() == 201 { reply.int_at("id") } else { step.id } }
  @settle(reply, "201", @steps + [added], added.id, [added.day])
}

fn Group.change(edit self) {
  var others = copy @steps
  before = others.remove(@rng.below(others.size))
  (accountant, path) = (@accountant(before.company), "/entries/{before.id}")
  if @rng.below(3) == 0 {
    @settle(accountant.delete(path), "204", others, before.id, [before.day])
    return
  }

  other = @random_step(before.company, before.id)
  after = match pick(edit @rng, @trade.corrections) {
    :price => Step { ..before, price: other.price }
    :day => Step { ..before, day: other.day }
    :everything => other
    :added_cost_and_order_of_parts => Step {
      ..before,
      added: other.added,
      parts: before.parts.reversed(),
    }
    :first_part => Step { ..before, parts: other.parts[..1] + before.parts[1..] }
    :item => Step { ..before, item: other.item }
  }

  reply = accountant.put(path, after.body())
  @settle(reply, "204", others + [after], before.id, [before.day, after.day])
}

fn Group.settle(
  edit self,
  reply: Reply,
  success: Text,
  take next: List<Step>,
  id: Int,
  days: [Int],
) {
  refused = unit_model.refusal(next, id, days, @closed.keys())
  expected = refused?.code else success
  expect outcome(reply) == expected
  if refused?.message is some(message) {
    expect reply.body == json.object().put("error", message).put("code", expected).finish()
  }

  @outcomes.add(expected)
  if expected == success { @steps = next }
}

fn Group.report(self, day: Int) -> Text {
  @tax.get("/profit-in-stock?period_end=2027-01-0{day}").body
}

fn Group.close(edit self) {
  day = @trade.day_to_close(edit @rng, @steps)
  expect outcome(@tax.put("/closed-periods/2027-01-0{day}", "")) == "204"
  report = @report(day)
  expect @closed.get_or_insert(day, report) == report
}

fn Group.reopen(edit self) {
  days = @closed.keys()
  latest = days.max() else return
  day = if @rng.below(4) == 0 { days[0] } else { latest }
  expect @closed.get(day) == @report(day)
  expect outcome(@tax.delete("/closed-periods/2027-01-0{day}"))
    == if day == latest { "204" } else { "period_closed" }
  if day == latest { @closed.retain((period_end, _) => period_end != day) }
}

// Sends a random write or two, and expects the model's answer.
pub fn Group.act(edit self) {
  match @rng.below(15) {
    0 => @close()
    1..=3 => @reopen()
    else => {}
  }

  if @steps.is_empty() or @rng.below(4) > 0 { @record() } else { @change() }
}

pub fn Group.finish(self) {
  for day, report in @closed { expect @report(day) == report }
  expect @outcomes.keys().sorted() == every_outcome
}
