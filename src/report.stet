// The tax team's report: the internal profit to remove at the end of a period.
import json { Json }
import sql { Row }
import time { Date }
import server/db { Tx }
import server/http
import server/verbs { Verbs }
import ./access { Credential, TaxTeam }
import ./layer { Money }
import ./movement { Day }
import ./periods

pub fn add_routes(edit router: http.Router<Credential>) {
  router.query("GET /profit-in-stock", report)
}

data Period is http.Query { period_end: Day }

data Line is Json, Row { booked_by: Text, held_by: Text, profit: Money }

data Report is Json {
  period_end: Date,
  is_closed: Bool,
  total: Money,
  booked_by: Map<Text, Money>,
  held_by: Map<Text, Money>,
  lines: List<Line>,
}

fn report(tax: TaxTeam, edit tx: Tx, period: Period) -> Report {
  // If a layer's markups are packed, `list` has only totals and the latest one, as Markups says.
  // That's proved to come to the same for each seller, but it wouldn't do for a sum by shipment.
  lines = tx.all<Line>("""
    select markup.seller as booked_by, layer.company as held_by, sum(markup.amount) as profit
    from {access.layers_held_by_anyone(tax, period.period_end)},
      jsonb_to_recordset(layer.markups -> 'list') as markup (seller text, amount numeric)
    group by 1, 2 having sum(markup.amount) <> 0
    order by 1, 2
    """)

  Report {
    period_end: period.period_end,
    is_closed: periods.is_closed(edit tx, period.period_end),
    total: lines.sum(line => line.profit),
    booked_by: subtotals(lines, line => line.booked_by),
    held_by: subtotals(lines, line => line.held_by),
    lines,
  }
}

fn subtotals(lines: [Line], company_of: fn(Line) -> Text) -> Map<Text, Money> {
  var totals = Map<Text, Money>()
  for line in lines { totals.get_or_insert(company_of(line), 0) += line.profit }
  totals
}
