// Support adds the accounts of crews, lenders and other staff, and hands out their tokens.
import error
import json { Json }
import sql { Row }
import server/auth
import server/db { Page, Tx }
import server/http
import server/row
import server/verbs { Verbs }
import ./access { Role, Support, User }
import ./inputs { Name, Paging }

pub fn add_routes(edit router: http.Router<Text>) {
  router.change("POST /accounts", add_account)
  router.read("GET /accounts", list_accounts)

  // A token is never stored, so a retry can't be sent the same one. It gets a new one.
  router.change("POST /accounts/:id/token", replace_token, key: :ignored)
}

data NewAccount is Json { name: Name, role: Role }

// The token is shown only this once.
fn add_account(support: Support, edit tx: Tx, new: NewAccount) -> http.Response {
  token = auth.new_token()
  id = row.required(tx.execute_one<Int>("""
    insert into {access.accounts(support)} (name, role, token_hash)
    values ({new.name}, {new.role}, {token.hash}) returning id
    """))

  http.json(201, json.object().put("id", id).finish()).with_token("token", token)
}

data Account is Json, Row { id: Int, name: Text, role: Role }

fn list_accounts(user: User, paging: Paging) -> Page<Account> {
  db.page<Account>(access.accounts_seen_by(user), "id", paging.page())
}

// The account's last token stops working.
fn replace_token(support: Support, edit tx: Tx, id: Int) -> http.Response {
  if "{id}" == access.admin_id {
    fail error.conflict("The admin's token is set by ADMIN_TOKEN.")
  }

  token = auth.new_token()
  tx.must_change("update {access.accounts(support)} set token_hash = {token.hash} where id = {id}")
  http.json_with_token(201, "token", token)
}
