import keys
import tasks
import server/scenarios { Reply }
import ./access { Role }
import ./helpers { add_admin, add_company, add_tax_team, admin, with_server, with_token }

with scenarios
with Keys, keys.KeyChecks = helpers.test_keys()

// Calls `send`, and `meanwhile` once `delay` has passed. A negative delay holds up `send` instead.
fn overlap(
  send: concurrent fn() -> Reply,
  delay: Duration,
  meanwhile: concurrent fn() -> Reply,
) -> List<Reply> {
  tasks.map_index(2, at => {
    _ = tasks.sleep(max(0s, if at == 0 { 0s - delay } else { delay }))
    if at == 0 { send() } else { meanwhile() }
  })
}

test "an admin can't undo a revocation with a request that was begun before it" {
  with_server(() => {
    slow = add_admin().with_slow_body(2s)
    replies = overlap(
      () => slow.post("/accounts/2/token", `{}`),
      500ms,
      () => admin().delete("/accounts/2/token"),
    )

    expect replies.map(reply => reply.status()) == [401, 204]
  })
}

// Each route that writes, with who may call it, and a path and a body that would succeed.
const writes: List<(Role, Text, Text, Text, Text)> = [
  (:accountant, "POST", "/entries", "/entries", helpers.purchase("02-01", 1, 1).finish()),
  (:accountant, "PUT", "/entries/:id", "/entries/1", helpers.purchase("02-01", 2, 2).finish()),
  (:accountant, "DELETE", "/entries/:id", "/entries/1", `{}`),
  (:tax, "PUT", "/closed-periods/:period_end", "/closed-periods/2027-02-28", `{}`),
  (:tax, "DELETE", "/closed-periods/:period_end", "/closed-periods/2027-01-31", `{}`),
  (:admin, "PUT", "/companies/:company", "/companies/FR", `{"name":"Usine"}`),
  (:admin, "POST", "/accounts", "/accounts", `{"name":"Eve","role":"admin"}`),
  (:admin, "POST", "/accounts/:id/token", "/accounts/2/token", `{}`),
  (:admin, "DELETE", "/accounts/:id/token", "/accounts/2/token", `{}`),
]

test "no write is made with a token that was revoked or replaced while its body was on the way" {
  (role, method, _, path, body) = each(writes)
  (ending, ended) = each(("DELETE", 204), ("POST", 201))
  with_server(() => {
    served = scenarios.served_routes().filter(route => route.0 != "GET")
    expect served.sorted() == writes.map(write => (write.1, write.2)).sorted()

    callers = [add_company("DE"), add_tax_team(), add_admin()]
    _ = helpers.buy(callers[0], "02-01", 1, 1)
    _ = admin().put("/closed-periods/2027-01-31", "")

    slow = callers[Int(role)].with_slow_body(2s)
    replies = overlap(
      () => slow.call(method, path, body),
      500ms,
      () => admin().call(ending, "/accounts/{2 + Int(role)}/token", ""),
    )

    expect replies.map(reply => reply.status()) == [401, ended]
  })
}

// Each round revokes it 3 ms later than the last did, from before the request until after it.
test "wherever a revocation falls in an admin's request for a new token, they're left with none" {
  set_time_limit(5m)
  with_server(() => {
    _ = add_admin()
    var statuses = List<Int>()
    for round in 0..40 {
      al = with_token("Al", admin().post("/accounts/2/token", "").text_at("token"))
      replies = overlap(
        () => al.post("/accounts/2/token", ""),
        3ms * round - 40ms,
        () => admin().delete("/accounts/2/token"),
      )

      expect replies[1].status() == 204
      last = if replies[0].status() == 401 {
        al
      } else {
        with_token("Al", replies[0].text_at("token"))
      }

      expect last.get("/accounts").status() == 401
      statuses.push(replies[0].status())
    }

    expect statuses.first() == 401 and statuses.last() == 201
  })
}

test "a retry with a newer token doesn't record an entry twice" {
  with_server(() => {
    first = helpers.buy(add_company("DE").with_header("idempotency-key", "17"), "01-04", 1, 100)
    renewed = with_token("DE", admin().post("/accounts/2/token", "").text_at("token"))
    again = helpers.buy(renewed.with_header("idempotency-key", "17"), "01-04", 1, 100)
    expect again.int_at("id") == first.int_at("id")
  })
}

test "the first admin's token is a setting, so a request to revoke it is refused" {
  with_server(() => {
    expect helpers.outcome(admin().delete("/accounts/1/token")) == "token_is_setting"
  })
}

test "an account's token stops working just if the request to revoke or replace it succeeds" {
  (method, at) = (each("DELETE", "POST"), each(0..4))
  with_server(() => {
    holders = [admin(), add_company("DE"), add_tax_team(), add_admin()]
    accounts = admin().get("/accounts")
    expect accounts.int_at("items.size") == holders.size

    reply = admin().call(method, "/accounts/{accounts.int_at("items.{at}.id")}/token", "")
    for whose, holder in holders {
      has_ended = whose == at and reply.status() < 300
      expect holder.get("/companies").status() == if has_ended { 401 } else { 200 }
    }
  })
}

test "an upgrade removes a second token that the first admin was given" {
  old_token: Sql = "update account set token_hash = sha256('spare')"
  helpers.with_upgraded_server("update account set token_hash = null", old_token, () => {
    expect with_token("admin", "spare").get("/accounts").status() == 401
    expect admin().get("/accounts").status() == 200
  })
}
