import keys
import tasks
import server/scenarios
import server/test_db
import ./helpers { add_company, admin, buy, outcome, purchase, run_sql, with_server }

with scenarios
with Keys, keys.KeyChecks = helpers.test_keys()

test "the journal refuses amounts that it couldn't add up, until some are taken out" {
  with_server(() => {
    de = add_company("DE")
    run_sql("insert into company_total values ('DE', 1e16 - 100)")
    expect outcome(buy(de, "01-04", 1, 60)) == "201"
    expect outcome(buy(de, "01-04", 1, 40.01)) == "journal_full"
    expect outcome(de.put("/entries/1", purchase("01-04", 1, 100.01).finish())) == "journal_full"
    expect outcome(de.put("/entries/1", purchase("01-04", 1, 100).finish())) == "204"
    expect outcome(de.delete("/entries/1")) == "204"
    expect outcome(buy(de, "01-04", 1, 100)) == "201"
  })
}

fn put_company(code: Str) -> Text { outcome(admin().put("/companies/{code}", `{"name":"Werk"}`)) }

test "a company that fills its share leaves the others theirs, and no room for a new one" {
  with_server(() => {
    (de, fr) = (add_company("DE"), add_company("FR"))
    run_sql("insert into company_total values ('DE', 5e15 - 100)")
    expect outcome(buy(de, "01-04", 1, 100)) == "201"
    expect outcome(buy(de, "01-04", 1, 0.01)) == "journal_full"
    expect outcome(buy(fr, "01-04", 1, 100)) == "201"
    expect put_company("US") == "journal_full" and put_company("DE") == "204"
  })
}

test "a new company and an entry can't both take the last of the quota" {
  with_server(() => {
    de = add_company("DE")
    run_sql("insert into company_total values ('DE', 5e15)")
    outcomes = simulate(only: [], () => tasks.map_index(2, at => {
      if at == 0 { outcome(buy(de, "01-04", 1, 0.01)) } else { put_company("FR") }
    }))

    expect outcomes == ["201", "journal_full"] or outcomes == ["journal_full", "204"]
  })
}

test "a company that was over its share before there were shares can still take amounts out" {
  with_server(() => {
    (de, _) = (add_company("DE"), add_company("FR"))
    _ = buy(de, "01-04", 1, 100)
    run_sql("update company_total set amount = 9e15")
    expect outcome(buy(de, "01-04", 1, 0.01)) == "journal_full"
    expect outcome(de.put("/entries/1", purchase("01-04", 1, 90).finish())) == "204"
    expect outcome(de.delete("/entries/1")) == "204"
  })
}

const old_journal: Sql = """
  insert into company values ('DE', 'Werk'), ('FR', 'Usine');
  insert into entry (company, date, reference, movement)
  select company, '2027-01-04', '', movement::jsonb from (values
    ('DE', '\{"type":"purchase","item":"PUMP","quantity":2,"cost":100.01,"added_cost":2.00}'),
    ('DE', '\{"type":"internal_sale","to":"FR","item":"PUMP","quantity":2,"price":30.00,"added_cost":0.00}'),
    ('FR', '\{"type":"write_off","item":"PUMP","quantity":1}')) as old (company, movement)
  """

test "an upgrade adds up each company's entries" {
  helpers.with_upgraded_server("create table company_total", old_journal, () => {
    expect test_db.rows("select company || ' ' || amount from company_total order by 1")
      == [["DE 132.01"], ["FR 0.00"]]
  })
}
