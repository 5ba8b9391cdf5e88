// The journal is the entries that accountants have recorded. This keeps the layers in step with it.
//
// Companies don't record in step with each other, so an entry can be dated before others that are
// already there. Those that depend on it are then posted again, so that the layers are always what
// posting the whole journal in order of date would give.
import error
import json
import sql { Row }
import time { Date }
import server/db { Tx }
import server/row
import ./access { Accountant }
import ./books { Effect, NotEnough }
import ./dependents { Affected }
import ./history
import ./layer_rows
import ./movement { Entry, Movement }
import ./periods
import ./quota

pub data EntryRow is Row {
  id: Int,
  company: Text,
  date: Date,
  reference: Text,
  movement: json.AsText<Movement>,
}

fn EntryRow.entry(self) -> Entry {
  Entry { id: @id, date: @date, company: @company, movement: @movement.value }
}

pub data EffectRow is Row { entry: Int, effect: json.AsText<Effect> }

pub data Draft { date: Date, reference: Text, movement: Movement }

// Returns the new entry's id.
pub fn record(edit tx: Tx, accountant: Accountant, draft: Draft) -> Int {
  lock(edit tx)
  periods.check_open(edit tx, draft.date)
  quota.add(edit tx, accountant, draft.movement.amount())
  added = insert_row(edit tx, accountant, draft)
  history.add(edit tx, accountant, :recorded, added)
  dependents.link(edit tx, added.entry())
  repost(edit tx, dependents.of(edit tx, added.entry()), changed: added.id)
  added.id
}

// The entry keeps its id, and so its place within a day and the returns that name it.
pub fn correct(edit tx: Tx, accountant: Accountant, id: Int, draft: Draft) {
  lock(edit tx)
  before = find_changeable(edit tx, accountant, id)
  periods.check_open(edit tx, draft.date)
  quota.add(edit tx, accountant, draft.movement.amount() - before.movement.value.amount())
  corrected = update_row(edit tx, accountant, before, draft)
  history.add(edit tx, accountant, :corrected, corrected)

  // Nothing depends on the reference.
  if corrected.entry() == before.entry() { return }

  dependents.link(edit tx, corrected.entry())
  repost(edit tx, dependents.of_correction(edit tx, before.entry(), corrected.entry()), changed: id)
}

pub fn delete(edit tx: Tx, accountant: Accountant, id: Int) {
  lock(edit tx)
  deleted = find_changeable(edit tx, accountant, id)
  quota.add(edit tx, accountant, -deleted.movement.value.amount())
  delete_row(edit tx, accountant, deleted)
  history.add(edit tx, accountant, :deleted, deleted)
  repost(edit tx, dependents.of(edit tx, deleted.entry()), changed: id)
}

fn find_changeable(edit tx: Tx, accountant: Accountant, id: Int) -> EntryRow {
  found = find_row(edit tx, accountant, id)
  periods.check_open(edit tx, found.date)
  found
}

fn find_row(edit tx: Tx, accountant: Accountant, id: Int) -> EntryRow {
  error.found(tx.find<EntryRow>(access.own_entries(accountant).read_only(), id))
}

// Only these three write entries. main.stet claims that their callers have checked the dates.

fn insert_row(edit tx: Tx, accountant: Accountant, draft: Draft) -> EntryRow {
  row.required(tx.execute_one<EntryRow>("""
    insert into {access.own_entries(accountant)} (company, counterparty, date, reference, movement)
    values ({accountant.company}, {draft.movement.counterparty()}, {draft.date}, {draft.reference},
      {json.AsText(draft.movement)})
    returning *
    """))
}

fn update_row(edit tx: Tx, accountant: Accountant, before: EntryRow, draft: Draft) -> EntryRow {
  row.required(tx.execute_one<EntryRow>("""
    update {access.own_entries(accountant)}
    set counterparty = {draft.movement.counterparty()}, date = {draft.date},
      reference = {draft.reference}, movement = {json.AsText(draft.movement)}
    where id = {before.id} returning *
    """))
}

fn delete_row(edit tx: Tx, accountant: Accountant, before: EntryRow) {
  tx.delete(access.own_entries(accountant), before)
}

// This limits the memory that a long run of entries takes.
const batch_size = 250

// An entry that has been deleted is only undone.
fn repost(edit tx: Tx, affected: Affected, changed: Int) {
  layer_rows.unpost(edit tx, affected)
  tx.execute("delete from {access.effects_for_posting()} where entry = any({affected.ids})")
  for batch in affected.ids.chunks(batch_size) {
    rows = tx.all<EntryRow>(
      "select * from {access.entries_for_posting()} where id = any({batch}) order by date, id"
    )
    entries = rows.map(each => each.entry())
    post(edit tx, entries, affected) catch NotEnough(short) {
      entry = entries.first_where(each => each.id == short.entry) else panic("it was being posted")
      fail if entry.id == changed { refusal(short, entry) } else { breaks_later(entry) }
    }
  }
}

fn post(edit tx: Tx, entries: [Entry], affected: Affected) {
  effects = layer_rows.post(edit tx, entries, affected)
  rows = List.filled_by(entries.size, at => EffectRow {
    entry: entries[at].id,
    effect: json.AsText(effects[at]),
  })

  _ = tx.insert_all(access.effects_for_posting(), rows)
}

// An entry can reach any company's stock, so all writers take turns, whichever server they're on.
pub fn lock(edit tx: Tx) {
  _ = row.required(tx.one<Bool>("select is_only_row from {access.journal_state()} for update"))

  // Every statement that follows has an index to use. But a table can grow fast, and a plan that
  // was made while it was small would go on scanning it.
  tx.execute("select set_config('enable_seqscan', 'off', true), set_config('jit', 'off', true)")
}

// It may be another company's, so its date, goods and amounts aren't shown.
//
// The client gets only the sentence, which main.error_reply fills in. The shorter message is only
// for the log, which can't have text such as a company's code.
fn breaks_later(later: Entry) -> error.Error {
  for_log =
    error.conflict("entry {later.id} would be left without its goods", code: "breaks_later_entry")
  error.with_sentence(
    for_log,
    `entry {id} ({type}, recorded by {company}) would be left without its goods`,
    [("id", "{later.id}"), ("type", later.movement.type_name()), ("company", later.company)],
  )
}

fn refusal(short: NotEnough, entry: Entry) -> error.Error {
  (needed, available) = (short.needed, short.available)
  if entry.movement is :internal_return(returned) {
    return error.conflict(
      "needs {needed}, with {available} on that date that can go back to that company against shipment {returned.shipment}",
      code: "not_returnable",
    )
  }

  if entry.movement is :outside_return(returned) {
    return error.conflict(
      "needs {needed}, with {available} of that item still sold on that date by this company's outside sale {returned.sale}",
      code: "not_returnable",
    )
  }

  refused = error.conflict(
    "needs {needed}, with {available} in stock on that date",
    code: "not_enough_stock",
  )
  at = short.part else return refused
  error.with_field(refused, "parts[{at}]")
}
