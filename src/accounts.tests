import keys
import tasks
import server/scenarios { Reply }
import ./helpers { add_admin, admin, with_server }

with scenarios
with Keys, keys.KeyChecks = helpers.test_keys()

// Calls `send`, and `meanwhile` once `delay` has passed. A negative delay holds up `send` instead.
fn overlap(
  send: concurrent fn() -> Reply,
  delay: Duration,
  meanwhile: concurrent fn() -> Reply,
) -> List<Reply> {
  tasks.map_index(2, at => {
    _ = tasks.sleep(max(0s, if at == 0 { 0s - delay } else { delay }))
    if at == 0 { send() } else { meanwhile() }
  })
}

test "an admin can't undo a revocation with a request that was begun before it" {
  with_server(() => {
    slow = add_admin().with_slow_body(2s)
    replies = overlap(
      () => slow.post("/accounts/2/token", `{}`),
      500ms,
      () => admin().delete("/accounts/2/token"),
    )

    expect replies.map(reply => reply.status()) == [401, 204]
  })
}
