// A kit is what a lender rents out, again and again. Its sheets say what was in it each time.
import json { Json }
import sql { Row }
import server/db { Page, Tx }
import server/http { Created }
import server/row
import server/row_ids { Id }
import server/verbs { Verbs }
import ./access { Kits, Lender, User }
import ./inputs { Name, Paging }

pub fn add_routes(edit router: http.Router<Text>) {
  router.change("POST /kits", create_kit)
  router.read("GET /kits", list_kits)
}

pub data Kit is Json, Row { id: Id<Kits>, lender_id: Int, name: Text }
data NewKit is Json { name: Name }

fn create_kit(lender: Lender, edit tx: Tx, new: NewKit) -> Created<Kit> {
  Created(row.required(tx.execute_one<Kit>("""
    insert into {access.kits_of(lender)} (lender_id, name) values ({lender.user.id}, {new.name})
    returning *
    """)))
}

fn list_kits(user: User, paging: Paging) -> Page<Kit> {
  db.page<Kit>(access.kits_seen_by(user), "id", paging.page())
}
