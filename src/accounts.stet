// Mentors add accounts, and hand out their tokens.
import error
import json { Json }
import sql { Row }
import server/auth
import server/db { Page, Tx }
import server/http { Created }
import server/owned
import server/row
import server/verbs { Verbs }
import ./access { Accounts, Login, Mentor, Role }

pub fn add_routes(edit router: http.Router<Login>) {
  router.query("GET /accounts", list_accounts)
  router.change("POST /accounts", add_account)

  // A token is never stored, so a retry can't be sent the same one. It gets a new one.
  router.change("POST /accounts/:id/token", replace_token, key: :ignored)
}

type Name = Text where 1 <= it.char_count() <= 100

data Account is Json, Row { id: Int, name: Name, role: Role }

fn list_accounts(mentor: Mentor, edit tx: Tx, paging: owned.Wanted<100>) -> Page<Account> {
  tx.page<Account>(access.accounts_for_mentor(mentor), "id", paging.page())
}

data NewAccount is Json { name: Name, role: Role }
data Added is Json, Row { id: Int }

fn add_account(mentor: Mentor, edit tx: Tx, new: NewAccount) -> Created<Added> {
  Created(row.required(tx.execute_one<Added>("""
    insert into {access.accounts_for_mentor(mentor)} (name, role) values ({new.name}, {new.role})
    returning *
    """)))
}

fn replace_token(mentor: Mentor, edit tx: Tx, id: Int) -> http.Response {
  // The admin's account never gets a token.
  claim before issue_token(_, _, holder_id) { holder_id == id and id != 1 }

  // Only the admin, or that mentor, replaces a mentor's.
  claim before issue_token(_, _, _) {
    any Tx.find<Account, sql.Rows<Accounts>, Int>(_, _, found_id) returned some(holder) {
      found_id == id and if holder.role == :mentor { [1, id].has(mentor.account_id()) }
    }
  }

  holder = error.found(tx.find<Account>(access.accounts_for_mentor(mentor).read_only(), id))
  mentor.check_may_issue_token(id, holder.role)
  issue_token(edit tx, mentor, id)
}

// The account's last token stops working.
fn issue_token(edit tx: Tx, mentor: Mentor, id: Int) -> http.Response {
  token = auth.new_token()
  tx.must_change(
    "update {access.accounts_for_mentor(mentor)} set token_hash = {token.hash} where id = {id}"
  )
  http.json_with_token(201, "token", token)
}
