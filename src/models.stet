// The catalog of equipment, which all lenders share. Sheets name a model by its id, so a battery is
// the same thing on every lender's sheet, and either all of them note its serial number or none do.
import error
import json { Json }
import sql { Row }
import unicode
import server/db { Page, Tx }
import server/http { Created }
import server/row_ids { Id }
import server/verbs { Verbs }
import ./access { Models, User }
import ./inputs { Name, Paging }

pub fn add_routes(edit router: http.Router<Text>) {
  router.change("POST /models", add_model)
  router.read("GET /models", list_models)
}

pub type Tracking = serial | count
pub Tracking is Json
pub Tracking is Row

pub data Model is Json, Row { id: Id<Models>, name: Text, tracking: Tracking }

// Names that differ only in case or separators have the same key. Keys are stored, so a change here
// needs a migration.
fn name_key(name: Str) -> Text {
  unicode.name_key(unicode.split_where(name, is_separator).join(""))
}

// A name that's pasted from a web page can have any kind of space or dash, or an invisible one.
fn is_separator(c: Char) -> Bool {
  c.is_space()
    or unicode.is_default_ignorable(c)
    or unicode.category(c) == :dash_punctuation
    or c is '\u{2053}' | '\u{207b}' | '\u{208b}' | '\u{2212}'  // a swung dash, and minus signs
}

expect name_key("Sony NP-F970") == name_key(" sony npf 970")
expect name_key("50mm f/1.4") != name_key("50mm f/14")

data NewModel is Json { name: Name, tracking: Tracking }

fn add_model(user: User, edit tx: Tx, new: NewModel) -> Created<Model> {
  added = tx.execute_one<Model>("""
    insert into {access.models_edited_by(user)} (name, name_key, tracking)
    values ({new.name}, {name_key(new.name)}, {new.tracking})
    on conflict (name_key) do nothing returning *
    """)

  Created(added else fail error.conflict("That model is in the catalog.", code: "name_taken"))
}

data Search is http.Query { name: Name? = none }

fn list_models(_: User, search: Search, paging: Paging) -> Page<Model> {
  var rows = access.models()
  if search.name is some(part) { rows = rows.where("strpos(name_key, {name_key(part)}) > 0") }
  db.page<Model>(rows, "id", paging.page())
}
