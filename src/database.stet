// The tables. Every statement in the program is checked against them.
import server/db
import server/db_rules
import server/idempotency_sql

pub type Migrations {}

// At startup the server runs any of these that it hasn't run before. To change a table, add a step
// at the end, and never edit one that has run.
pub Migrations is db.Schema {
  steps = [
    db.app_id("8c61aa5751ae4f0a"),
    idempotency_sql.create_table,
    db.step("create_company", "create table company (code text primary key, name text not null)"),
    db.step(
      "create_account",
      """
        create table account (
          id bigserial primary key,
          name text not null,
          role text not null,
          company text references company,
          token_hash bytea unique,
          check ((role = 'accountant') = (company is not null)));
        insert into account (name, role) values ('admin', 'admin')
        """,
    ),
    db.step(
      "create_journal",
      """
        create table journal_state (is_only_row boolean primary key check (is_only_row));
        insert into journal_state values (true);

        create table entry (
          id bigserial primary key,
          company text not null references company,
          counterparty text references company check (counterparty <> company),
          date date not null,
          reference text not null,
          movement jsonb not null);
        create index entry_by_date on entry (date, id)
        """,
    ),
    db.step(
      "create_layer",
      """
        create function markup_total(markups jsonb) returns numeric language sql immutable as $$
          select coalesce(sum((markup ->> 'amount')::numeric), 0)
          from jsonb_array_elements(markups -> 'list') markup
        $$;

        create table layer (
          company text not null references company,
          item text not null,
          arrival_date date not null,
          arrival_entry bigint not null,
          arrival_part bigint not null,
          age_date date not null,
          age_entry bigint not null,
          age_part bigint not null,
          quantity bigint not null check (quantity > 0),
          original_cost numeric(19, 2) not null,
          added_cost numeric(19, 2) not null,
          markups jsonb not null,
          book_value numeric(19, 2) not null,
          from_date date not null,
          from_entry bigint not null,
          until_date date,
          until_entry bigint,
          primary key (from_entry, arrival_entry, arrival_part),
          constraint layer_adds_up
            check (book_value = original_cost + added_cost + markup_total(markups)),
          constraint layer_ends_after_it_begins
            check ((until_date is null) = (until_entry is null) and until_date >= from_date));
        create index layer_queue
          on layer (company, item, age_date, age_entry, age_part, arrival_date, arrival_entry, arrival_part)
          where until_entry is null
        """,
    ),
    db.step("index_layer_by_end", "create index layer_by_end on layer (until_date)"),
    db.step(
      "create_effect",
      """
        create table effect (
          entry bigint primary key references entry on delete cascade,
          effect jsonb not null);
        create index entry_by_company on entry (company, date, id);
        create index entry_by_counterparty on entry (counterparty, date, id)
        """,
    ),
    db.step(
      "create_entry_stock",
      """
        create table entry_stock (
          entry bigint not null references entry on delete cascade,
          date date not null,
          company text not null,
          item text not null,
          primary key (entry, company, item));
        create index entry_stock_in_order on entry_stock (company, item, date, entry);
        create index layer_by_last_entry on layer (until_entry) where until_entry is not null
        """,
    ),
    db.step(
      "create_revision",
      """
        create table revision (
          id bigserial primary key,
          entry bigint not null,
          company text not null references company,
          action text not null,
          account bigint not null references account,
          at timestamptz not null default now(),
          date date not null,
          reference text not null,
          movement jsonb not null);
        create index revision_by_entry on revision (entry, id)
        """,
    ),
    db_rules.on_update("revision_is_final", "revision", "false"),
    db_rules.on_delete("revision_is_kept", "revision", "false"),
    db.step(
      "create_closed_period",
      """
        create table closed_period (
          period_end date primary key,
          closed_at timestamptz not null default now())
        """,
    ),
    db.step(
      "add_amount_recorded",
      "alter table journal_state add amount_recorded numeric(19, 2) not null default 0",
    ),
    db.step(
      "add_latest_shipment",
      """
        alter table layer add latest_shipment bigint generated always as
          ((markups -> 'list' -> -1 -> 'origin' ->> 'shipment')::bigint) stored;
        create index layer_by_shipment on layer (latest_shipment) where until_entry is null
        """,
    ),

    // Whoever writes, a closed period's entries stay as they are, and so do the layers that were in
    // stock on each of its days.
    db_rules.on_insert(
      "new_entry_is_open",
      "entry",
      "not exists (select 1 from closed_period where period_end >= new.date)",
    ),
    db_rules.on_update(
      "changed_entry_is_open",
      "entry",
      "not exists (select 1 from closed_period where period_end >= least(old.date, new.date))",
    ),
    db_rules.on_delete(
      "deleted_entry_is_open",
      "entry",
      "not exists (select 1 from closed_period where period_end >= old.date)",
    ),
    db_rules.on_insert(
      "new_layer_is_open",
      "layer",
      "not exists (select 1 from closed_period where period_end >= new.from_date)",
    ),
    db_rules.on_delete(
      "deleted_layer_is_open",
      "layer",
      "not exists (select 1 from closed_period where period_end >= old.from_date)",
    ),

    // A layer from a closed period may still be used up on an open day.
    db_rules.on_update(
      "changed_layer_is_open",
      "layer",
      """
        not exists (select 1 from closed_period where period_end >= case
          when (old.company, old.item, old.quantity, old.original_cost, old.added_cost, old.markups, old.from_date)
            = (new.company, new.item, new.quantity, new.original_cost, new.added_cost, new.markups, new.from_date)
          then least(old.until_date, new.until_date)
          else least(old.from_date, new.from_date) end)
        """,
    ),

    // This takes the place of journal_state.amount_recorded, which drop_amount_recorded removes.
    db.step(
      "create_company_total",
      """
        create table company_total (
          company text primary key references company,
          amount numeric(19, 2) not null);
        insert into company_total
        select company, sum(coalesce(cost, 0) + coalesce(price, 0) + coalesce(added_cost, 0))
        from entry, jsonb_to_record(movement) as amounts (cost numeric, price numeric, added_cost numeric)
        group by company
        """,
    ),

    // No route can revoke a stored token of the first admin's.
    db.step("clear_admin_token", "update account set token_hash = null where id = 1"),

    // An earlier sale took each layer that it ended, less any rest of that layer that it left. An
    // older build would post sales without keeping this table in step, so it mustn't start.
    db.step(
      "create_sold_layer",
      """
        create table sold_layer (
          sale_date date not null,
          sale bigint not null,
          like layer including constraints including generated);

        insert into sold_layer (
          sale_date, sale, company, item, arrival_date, arrival_entry, arrival_part,
          age_date, age_entry, age_part, quantity, original_cost, added_cost, markups, book_value,
          from_date, from_entry)
        select sale.date, sale.id, whole.company, whole.item, sale.date, sale.id,
          row_number() over (
            partition by sale.id
            order by whole.age_date, whole.age_entry, whole.age_part,
              whole.arrival_date, whole.arrival_entry, whole.arrival_part) - 1,
          whole.age_date, whole.age_entry, whole.age_part,
          whole.quantity - coalesce(rest.quantity, 0),
          whole.original_cost - coalesce(rest.original_cost, 0),
          whole.added_cost - coalesce(rest.added_cost, 0),
          jsonb_build_object('list', array(
            select markup || jsonb_build_object('amount',
              (markup ->> 'amount')::numeric
                - coalesce((rest.markups -> 'list' -> (place::int - 1) ->> 'amount')::numeric, 0))
            from jsonb_array_elements(whole.markups -> 'list') with ordinality as list (markup, place)
            order by place)),
          whole.book_value - coalesce(rest.book_value, 0),
          sale.date, sale.id
        from entry sale
        join layer whole on whole.until_entry = sale.id
        left join layer rest on (rest.from_entry, rest.arrival_entry, rest.arrival_part)
          = (sale.id, whole.arrival_entry, whole.arrival_part)
        where sale.movement ->> 'type' = 'outside_sale';

        alter table sold_layer add primary key (from_entry, arrival_entry, arrival_part);
        create index sold_layer_by_last_entry on sold_layer (until_entry) where until_entry is not null;
        create index sold_layer_by_sale
          on sold_layer (sale, arrival_date, arrival_entry, arrival_part)
          where until_entry is null;
        create index sold_layer_by_shipment
          on sold_layer (latest_shipment, sale_date, sale, arrival_date, arrival_entry, arrival_part)
          where until_entry is null and latest_shipment is not null
        """,
    ).block_rollback(),

    // An older build would take a packed layer's totals for its markups, so it mustn't start.
    db.step(
      "pack_markups",
      "comment on column layer.markups is 'If this has packed, its list has totals, and then the latest markup.'",
    ).block_rollback(),

    // No build that can still start on this database uses the column.
    db.step("drop_amount_recorded", "alter table journal_state drop amount_recorded").ignorable(),
  ]
}
