import keys
import tasks
import server/scenarios {
  Reply, TestClient, anonymous, becomes_true, fill_in_path, served_routes, set_peer, wait,
}
import ./club { join, mentor, with_server, with_token }

with scenarios
with Keys, keys.KeyChecks = club.secrets()

fn send_token_request(client: TestClient, id: Int) -> Reply {
  client.post("/accounts/{id}/token", "")
}

fn sign_in_status(client: TestClient) -> Int { client.get("/cupboard").status() }

test "a mentor can look up whose an id is" {
  with_server(() => {
    expect join("ann").get("/accounts").status() == 403
    expect mentor().get("/accounts").json_at("items.1") == `{"id":2,"name":"ann","role":"student"}`
  })
}

test "while the database is down, a token is neither accepted nor called wrong" {
  with_server(() => {
    ann = join("ann")
    set_peer("sql", :down)
    expect ann.get("/designs").status() == 503 and mentor().get("/designs").status() == 503
    set_peer("sql", :ok)
    expect becomes_true(1m, () => ann.get("/designs").status() == 200)
  })
}

// ## Issuing tokens

test "only mentors hand out tokens, and a new token ends the last one" {
  with_server(() => {
    ann = join("ann")
    expect sign_in_status(ann) == 200 and sign_in_status(anonymous()) == 401
    expect ann.post("/accounts", `{"name":"me","role":"mentor"}`).status() == 403
    expect send_token_request(ann, 2).status() == 403
    expect send_token_request(mentor(), 2).status() == 201
    expect sign_in_status(ann) == 401
  })
}

test "a mentor can replace a student's token or their own, but not another mentor's" {
  with_server(() => {
    (ann, max, liz) = (join("ann"), join("max", "mentor"), join("liz", "mentor"))
    expect send_token_request(max, 4).status() == 403 and sign_in_status(liz) == 200
    expect send_token_request(max, 999).status() == 404

    for (issuer, id, holder) in [(max, 2, ann), (max, 3, max), (mentor(), 4, liz)] {
      issued = send_token_request(issuer, id)
      expect issued.status() == 201 and sign_in_status(holder) == 401
      expect sign_in_status(with_token("heir", issued.text_at("token"))) == 200
    }
  })
}

test "a request for a token that's repeated with its key gets a new one, which ends the first" {
  with_server(() => {
    _ = join("ann")
    retrying = mentor().with_header("idempotency-key", "k")
    replies = [send_token_request(retrying, 2), send_token_request(retrying, 2)]
    expect replies.all(reply => reply.status() == 201)
    expect replies.map(reply => sign_in_status(with_token("ann", reply.text_at("token"))))
      == [401, 200]
  })
}

// Returns the clients of accounts 1 to 5.
fn whole_club() -> List<TestClient> {
  [mentor(), join("ann"), join("max", "mentor"), join("liz", "mentor"), join("bo")]
}

// Nobody, not even the admin, may issue a token for account 1.
test "whichever route they call, each caller can shut out just the accounts that they may" {
  (caller_id, allowed_ids): (Int, List<Int>) =
    each((1, [2, 3, 4, 5]), (2, []), (3, [2, 3, 5]), (4, [2, 4, 5]))
  id = each(1..=5)
  with_server(() => {
    clients = whole_club()
    for (method, pattern) in served_routes() {
      for path in fill_in_path(pattern, ["{id}"]) {
        status = clients[caller_id - 1].call(method, path, "").status()
        if path.ends_with("/token") {
          expect status == if allowed_ids.has(id) { 201 } else { 403 }
        }
      }
    }

    for at, client in clients {
      expect sign_in_status(client) == if at + 1 == id and allowed_ids.has(id) { 401 } else { 200 }
    }
  })
}

// ## Requests that race a replacement

// A new mentor sends the request, and his token is replaced while its body is still arriving.
fn send_during_replacement(request: fn(TestClient) -> Reply) -> Reply {
  max = join("max", "mentor")
  newest_id = mentor().get("/accounts").int_at("items.size")
  (held, replaced) = tasks.all(
    () => request(max.with_slow_body(2s)),
    () => {
      wait(1s)
      send_token_request(mentor(), newest_id)
    },
  )

  expect replaced.status() == 201
  held
}

test "a mentor whose token is replaced can't get a new one from a request that he held open" {
  with_server(() => {
    expect send_during_replacement(max => max.post("/accounts/2/token", `{      }`)).status() == 401
  })
}

test "no route serves a token that was replaced after its request began" {
  with_server(() => {
    for (method, pattern) in served_routes() {
      if pattern == "/healthz" { continue }
      for path in fill_in_path(pattern, ["1"]) {
        expect send_during_replacement(max => max.call(method, path, `{      }`)).status() == 401
      }
    }
  })
}

test "when a token's holder races its replacement, the replacement is the one that works" {
  with_server(() => {
    clients = [mentor(), join("max", "mentor")]
    replies = simulate(only: [], () => tasks.map_index(2, i => send_token_request(clients[i], 2)))
    expect sign_in_status(with_token("heir", replies[0].text_at("token"))) == 200
  })
}
