// The routes by which accountants record what happens to their goods, and read it back.
import error
import format
import json { Json }
import sql { Row }
import time { Date }
import server/db { Page, Tx }
import server/http { Created }
import server/owned
import server/verbs { Verbs }
import ./access { Accountant, Credential, Reader }
import ./books { Effect }
import ./breakdown { Breakdown }
import ./code { Code }
import ./companies
import ./horizon
import ./journal { Draft, EntryRow }
import ./layer { Money, Value }
import ./movement { Day, Movement }

pub fn add_routes(edit router: http.Router<Credential>) {
  // One entry may draw on a great many layers, or have a great many entries posted again.
  router.with(http.Options { time_limit: 5m, cpu: 10s, memory: 1 << 30 }, writes => {
    writes.change("POST /entries", record)
    writes.change("PUT /entries/:id", correct)
    writes.change("DELETE /entries/:id", delete)
  })

  router.query("GET /entries", list_entries)
  router.query("GET /entries/:id", show_entry)
  router.query("GET /entries/:id/effect", show_effect)
}

type Reference = Text where it.char_count() <= 200

// `reference` is the accountant's own, such as an invoice's number.
data NewEntry is Json { date: Day, reference: Reference = "", movement: format.Flat<Movement> }
data Recorded is Json { id: Int }

fn record(accountant: Accountant, edit tx: Tx, new: NewEntry) -> Created<Recorded> {
  draft = checked_draft(edit tx, accountant, new)
  Created(Recorded { id: journal.record(edit tx, accountant, draft) })
}

fn correct(accountant: Accountant, edit tx: Tx, id: Int, new: NewEntry) {
  draft = checked_draft(edit tx, accountant, new)
  journal.correct(edit tx, accountant, id, draft)
}

fn delete(accountant: Accountant, edit tx: Tx, id: Int) { journal.delete(edit tx, accountant, id) }

fn checked_draft(edit tx: Tx, accountant: Accountant, new: NewEntry) -> Draft {
  horizon.check_date("date", new.date)
  if new.movement.value.counterparty() is some(to) {
    companies.check_exists(edit tx, "to", to)
    error.check(to != accountant.company, "a company can't send goods to itself")
  }

  Draft { date: new.date, reference: new.reference, movement: new.movement.value }
}

data EntryView is Json {
  id: Int,
  company: Text,
  date: Date,
  reference: Text,
  movement: format.Flat<Movement>,
}

fn view(row: EntryRow) -> EntryView {
  movement = format.Flat(row.movement.value)
  EntryView { id: row.id, company: row.company, date: row.date, reference: row.reference, movement }
}

fn show_entry(reader: Reader, edit tx: Tx, id: Int) -> EntryView {
  view(error.found(tx.find<EntryRow>(access.visible_entries(reader), id)))
}

data Filter is http.Query { company: Code? = none, from: Day? = none, through: Day? = none }

fn list_entries(
  reader: Reader,
  edit tx: Tx,
  filter: Filter,
  paging: owned.Wanted<100>,
) -> Page<EntryView> {
  var rows = access.visible_entries(reader)
  if filter.company is some(company) { rows = rows.where("company = {company}") }
  if filter.from is some(from) { rows = rows.where("date >= {from}") }
  if filter.through is some(through) { rows = rows.where("date <= {through}") }

  page = tx.page<EntryRow>(rows, "date, id", paging.page())
  Page { items: page.items.map(view), next: page.next }
}

// For an outside sale or a write-off, the markups in `goods_out` are the ones that it released.
// An amount that the reader may not see is none, and so is left out.
data EffectView is Json {
  goods_out: GoodsView?,
  markup_booked: Money?,
  markup_reversed: Money?,
  goods_back: GoodsView?,
  goods_exchanged: GoodsView?,
}

data GoodsView { book_value: Money, breakdown: Breakdown? }

fn goods_view(value: Value, reader: Reader) -> GoodsView {
  GoodsView {
    book_value: value.book_value,
    breakdown: if reader.sees_markups() { Breakdown(value) } else { none },
  }
}

// `company` is the one that recorded the entry.
data Posted is Row { company: Text, movement: json.AsText<Movement>, effect: json.AsText<Effect> }

fn show_effect(reader: Reader, edit tx: Tx, id: Int) -> EffectView {
  // It's one statement, so a correction can't come between the entry and its effect.
  posted = error.found(tx.one<Posted>("""
    select entry.company, entry.movement, effect.effect
    from {access.visible_entries(reader)} entry
    join {access.visible_effects(reader)} effect on effect.entry = entry.id
    where entry.id = {id}
    """))
  effect_view(posted.effect.value, posted.company, posted.movement.value, reader)
}

fn effect_view(effect: Effect, company: Str, movement: Movement, reader: Reader) -> EffectView {
  // Whoever reads it, each amount that's there is the one in the books.
  claim is_true_to(result.goods_out, effect.goods_out)
    and is_true_to(result.goods_back, effect.goods_back)
    and is_true_to(result.goods_exchanged, effect.goods_exchanged)
  claim result.markup_booked is none or result.markup_booked == effect.markup_booked
  claim result.markup_reversed is none or result.markup_reversed == effect.markup_reversed

  // The tax team gets every amount. So does the entry's company, but for the markup on its return.
  claim if reader.company is none or reader.company == company {
    result.goods_out is not none
      and result.markup_booked is not none
      and (result.goods_back is none) == (effect.goods_back is none)
      and (result.goods_exchanged is none) == (effect.goods_exchanged is none)
  }

  claim (result.markup_reversed is not none)
    == (reader.company is none
      or movement is not :internal_return(_)
      or reader.company == movement.counterparty())

  // Only the tax team gets breakdowns, which have other companies' costs and markups.
  claim every shown in [result.goods_out, result.goods_back, result.goods_exchanged] {
    shown is none or (shown?.breakdown is none) == (reader.company is not none)
  }

  // Of another company's book values, an accountant only gets those of goods in a return.
  claim if reader.company is some(own) and own != company {
    result.goods_exchanged is none
      and (movement is :internal_return(_)
        or (result.goods_out is none
          and result.goods_back is none
          and result.markup_booked is none))
  }

  // A shipment's goods are valued at the seller's cost, which its markup would give away too.
  // Returned goods are valued at their price and freight, which their seller knows. What went to
  // customers in their place may have come from anyone.
  is_own = reader.sees_books_of(company)
  sees_goods = is_own or movement is :internal_return(_)

  // A return is recorded by the buyer, but the markup that it reverses is the seller's.
  sees_reversed = match movement {
    :internal_return(returned) => reader.sees_books_of(returned.to)
    else => true
  }

  goods_back = if sees_goods { effect.goods_back } else { none }
  goods_exchanged = if is_own { effect.goods_exchanged } else { none }
  EffectView {
    goods_out: if sees_goods { goods_view(effect.goods_out, reader) } else { none },
    markup_booked: if sees_goods { effect.markup_booked } else { none },
    markup_reversed: if sees_reversed { effect.markup_reversed } else { none },
    goods_back: goods_back.map(value => goods_view(value, reader)),
    goods_exchanged: goods_exchanged.map(value => goods_view(value, reader)),
  }
}

spec fn is_true_to(shown: GoodsView?, value: Value?) -> Bool {
  shown is none or shown?.book_value == value?.book_value
}
