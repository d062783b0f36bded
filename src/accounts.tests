import keys
import server/db { Schema }
import server/scenarios { Reply, TestClient, fill_in_path, served_routes }
import server/test_db
import ./club { join, mentor, with_server, with_token }
import ./database
import ./main

with scenarios
with Keys, keys.KeyChecks = club.secrets()

fn ask_for_token(client: TestClient, id: Int) -> Reply { client.post("/accounts/{id}/token", "") }

fn sign_in_status(client: TestClient) -> Int { client.get("/cupboard").status() }

test "nobody can issue a token for the admin's account" {
  with_server(() => {
    for client in [join("max", "mentor"), mentor()] {
      expect ask_for_token(client, 1).status() == 403
    }

    expect sign_in_status(mentor()) == 200
  })
}

test "an upgrade ends a token that was issued for the admin's account, and no other" {
  old_steps = database.Migrations.steps[..12]
  old_rows: [Sql; 2] = [
    "insert into account (name, role) values ('ann', 'student'), ('max', 'mentor'), ('liz', 'mentor')",
    "update account set token_hash = sha256(convert_to('an old token for ' || name, 'utf8'))",
  ]
  test_db.run(main.main, old_steps, inserts: old_rows, () => {
    for (name, status) in [("admin", 401), ("ann", 200), ("max", 200), ("liz", 200)] {
      expect sign_in_status(with_token(name, "an old token for {name}")) == status
    }

    expect sign_in_status(mentor()) == 200
  })
}

test "a mentor can replace a student's token or their own, but not another mentor's" {
  with_server(() => {
    (ann, max, liz) = (join("ann"), join("max", "mentor"), join("liz", "mentor"))
    expect ask_for_token(max, 4).status() == 403 and sign_in_status(liz) == 200
    expect ask_for_token(max, 999).status() == 404

    for (issuer, id, holder) in [(max, 2, ann), (max, 3, max), (mentor(), 4, liz)] {
      issued = ask_for_token(issuer, id)
      expect issued.status() == 201 and sign_in_status(holder) == 401
      expect sign_in_status(with_token("heir", issued.text_at("token"))) == 200
    }
  })
}

// Returns the clients of accounts 1 to 5.
fn whole_club() -> List<TestClient> {
  [mentor(), join("ann"), join("max", "mentor"), join("liz", "mentor"), join("bo")]
}

test "whichever route they call, each caller can shut out just the accounts that they may" {
  (caller_id, allowed_ids): (Int, List<Int>) =
    each((1, [2, 3, 4, 5]), (2, []), (3, [2, 3, 5]), (4, [2, 4, 5]))
  id = each(1..=5)
  with_server(() => {
    clients = whole_club()
    for (method, pattern) in served_routes() {
      for path in fill_in_path(pattern, ["{id}"]) {
        status = clients[caller_id - 1].call(method, path, "").status()
        if path.ends_with("/token") {
          expect status == if allowed_ids.has(id) { 201 } else { 403 }
        }
      }
    }

    for at, client in clients {
      expect sign_in_status(client) == if at + 1 == id and allowed_ids.has(id) { 401 } else { 200 }
    }
  })
}
