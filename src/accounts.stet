// Support adds the accounts of crews, lenders and other staff, and hands out their tokens.
import json { Json }
import server/auth
import server/db { Tx }
import server/http
import server/row
import server/verbs { Verbs }
import ./access { Role, Support }

pub fn add_routes(edit router: http.Router<Text>) { router.change("POST /accounts", add_account) }

pub type Name = Text
  where it.char_count() <= 100 and not it.is_blank(), "must have 1 to 100 characters"

data NewAccount is Json { name: Name, role: Role }

// The token is shown only this once.
fn add_account(support: Support, edit tx: Tx, new: NewAccount) -> http.Response {
  token = auth.new_token()
  id = row.required(tx.execute_one<Int>("""
    insert into {access.accounts(support)} (name, role, token_hash)
    values ({new.name}, {new.role}, {token.hash}) returning id
    """))

  http.json(201, json.object().put("id", id).finish()).with_token("token", token)
}
