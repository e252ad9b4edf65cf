// Helpers for the tests that run the real server beside an empty database.
import json { Json }
import keys { FakeKeys }
import server/db { Schema }
import server/scenarios { Reply, TestClient, as_user, day, move_clock }
import server/test_db
import ./database
import ./main

const admin_token: Str = "the admin's token for tests"

// The test database accepts any client, so its password is empty.
pub fn test_keys() -> FakeKeys {
  FakeKeys.with_keys([("DATABASE_URL", "".bytes), ("ADMIN_TOKEN", admin_token.bytes)])
}

pub fn with_server(scene: fn()) { test_db.run(main.main, database.Migrations.steps, scene) }

pub fn with_token(name: Str, token: Str) -> TestClient {
  as_user(name).with_header("authorization", "Bearer {token}")
}

pub fn support() -> TestClient { with_token("support", admin_token) }

pub data Party { id: Int, client: TestClient }

pub fn add_party(name: Str, role: Str) -> Party {
  added = support().post("/accounts", json.object().put("name", name).put("role", role).finish())
  Party { id: added.int_at("id"), client: with_token(name, added.text_at("token")) }
}

pub fn add_model(name: Str, tracking: Str) -> Int {
  body = json.object().put("name", name).put("tracking", tracking).finish()
  support().post("/models", body).int_at("id")
}

pub fn add_kit(lender: Party, name: Str = "Kit") -> Int {
  lender.client.post("/kits", json.object().put("name", name).finish()).int_at("id")
}

// Books a kit from 09:00 on one day of March 2027 until 09:00 on another. Scenes begin on the 1st.
pub fn try_to_book(kit_id: Int, crew: Party, from_day: Int, to_day: Int) -> Reply {
  body = json.object()
    .put("kit_id", kit_id)
    .put("starts_at", "2027-03-{from_day.zero_pad(2)}T09:00:00Z")
    .put("ends_at", "2027-03-{to_day.zero_pad(2)}T09:00:00Z")
  crew.client.post("/bookings", body.finish())
}

pub data Rental { id: Int, kit_id: Int, lender: Party, crew: Party }

pub fn book_kit(lender: Party, kit_id: Int, crew: Party, from_day: Int, to_day: Int) -> Rental {
  Rental { id: try_to_book(kit_id, crew, from_day, to_day).int_at("id"), kit_id, lender, crew }
}

pub fn book(lender: Party, crew: Party, from_day: Int = 1, to_day: Int = 3) -> Rental {
  book_kit(lender, add_kit(lender), crew, from_day, to_day)
}

fn counted(model_id: Int, count: Int) -> Text {
  json.object().put("model_id", model_id).put("count", count).finish()
}

// `with_cast` adds the two models that these name.
pub fn batteries(count: Int) -> Text { counted(1, count) }

pub fn lens(serial: Str) -> Text {
  json.object().put("model_id", 2).put("serial", serial).finish()
}

// This is a third model, which a test has to add.
pub fn monitor(serial: Str) -> Text {
  json.object().put("model_id", 3).put("serial", serial).finish()
}

pub fn sheet(lines: [Text]) -> Text { `{"lines":[` + lines.join(",") + "]}" }

pub fn Rental.hand_over(self, lines: [Text]) -> Reply {
  @lender.client.post("/bookings/{@id}/handover", sheet(lines))
}

pub fn Rental.take_back(self, lines: [Text]) -> Reply {
  @lender.client.post("/bookings/{@id}/return", sheet(lines))
}

pub fn Rental.take_back_late(self, lines: [Text], key: Str = "late") -> Reply {
  @send_late_return(sheet(lines), key)
}

// A sheet that says that none of its counted pieces came by a transfer.
pub fn sheet_besides_transfers(lines: [Text]) -> Text {
  `{"besides_transfers":true,"lines":[` + lines.join(",") + "]}"
}

pub fn Rental.take_back_besides_transfers(self, lines: [Text], key: Str = "late") -> Reply {
  @send_late_return(sheet_besides_transfers(lines), key)
}

pub fn Rental.send_late_return(self, body: Str, key: Str) -> Reply {
  client = @lender.client.with_header("idempotency-key", "{key}-{@id}")
  client.post("/bookings/{@id}/late-returns", body)
}

pub fn correction(
  sheet: Str,
  remove: [Text] = [],
  add: [Text] = [],
  reason: Str = "A slip",
) -> Text {
  lines = `"remove":[` + remove.join(",") + `],"add":[` + add.join(",") + "]"
  `{"sheet":` + json.quote(sheet) + `,"reason":` + json.quote(reason) + "," + lines + "}"
}

pub fn besides_transfers(body: Str) -> Text { `{"besides_transfers":true,` + body[1..] }

// Without a key, it gets a new one.
pub fn Rental.send_correction(self, client: TestClient, body: Str, key: Str? = none) -> Reply {
  fresh = "at-{Clock.now().micros()}"
  client.with_header("idempotency-key", key else fresh).post("/bookings/{@id}/corrections", body)
}

pub fn Rental.correct(self, sheet: Str, remove: [Text] = [], add: [Text] = []) -> Reply {
  @send_correction(support(), correction(sheet, remove, add))
}

pub fn expect_refusal(reply: Reply, code: Str, field: Str? = none) {
  expect reply.status() == 409 and reply.text_at("code") == code
  if field is some(name) { expect reply.text_at("field") == name }
}

// Books a new kit and hands it over.
pub fn rent(
  lender: Party,
  crew: Party,
  lines: [Text],
  from_day: Int = 1,
  to_day: Int = 3,
) -> Rental {
  rental = book(lender, crew, from_day, to_day)
  expect rental.hand_over(lines).status() == 200
  rental
}

// A new crew rents four of a counted model from each of two lenders, and returns some of the
// taker's in the giver's bag. So the giver owes the taker that many.
pub data Debt { crew: Party, short: Rental, over: Rental }

pub fn Party.owes(self, taker: Party, count: Int = 1, model_id: Int = 1) -> Debt {
  crew = add_party("debtors", "crew")
  (short, over) =
    (rent(taker, crew, [counted(model_id, 4)]), rent(self, crew, [counted(model_id, 4)]))
  expect short.take_back([counted(model_id, 4 - count)]).status() == 200
  expect over.take_back([counted(model_id, 4 + count)]).status() == 200
  Debt { crew, short, over }
}

// Returns one field of each item in a list.
pub fn column(client: TestClient, path: Str, field: Str) -> List<Text> {
  page = client.get(path)
  List.filled_by(page.int_at("items.size"), at => page.text_at("items.{at}.{field}"))
}

data FirstPage<T> { items: List<T> }
FirstPage<T: Json> is Json

// Returns the items of a list, as support sees it.
pub fn items_of<T: Json + Owned>(path: Str) -> List<T> {
  json.decode<FirstPage<T>>(support().get(path).body).items
}

// A shortage or a surplus.
pub data ShownPiece is Json {
  id: Int,
  booking_id: Int,
  model_id: Int,
  serial: Text? = none,
  status: Text,
}

pub fn shown_pieces(path: Str) -> List<ShownPiece> { items_of<ShownPiece>(path) }

pub data ShownTransfer is Json {
  id: Int,
  model_id: Int,
  serial: Text? = none,
  from_lender_id: Int,
  from_lender: Text,
  to_lender_id: Int,
  to_lender: Text,
}

pub fn shown_transfers() -> List<ShownTransfer> { items_of<ShownTransfer>("/transfers") }

// Each is a giver and a taker, as in "bo>ann".
pub fn who_owes_whom() -> List<Text> {
  shown_transfers().map(transfer => "{transfer.from_lender}>{transfer.to_lender}")
}

pub fn charge_statuses() -> List<Text> { column(support(), "/charges", "status") }

pub fn Rental.shortages(self, field: Str = "status") -> List<Text> {
  column(@lender.client, "/shortages?booking_id={@id}", field)
}

pub fn Rental.surpluses(self, field: Str = "status") -> List<Text> {
  column(@lender.client, "/surpluses?booking_id={@id}", field)
}

pub fn Rental.shortage_id(self, at: Int) -> Int {
  @lender.client.get("/shortages?booking_id={@id}").int_at("items.{at}.id")
}

data Arrival is Json { serial: Text? }

// Says that this transfer's piece has arrived.
pub fn Party.confirm(self, id: Int, serial: Text? = none) -> Reply {
  @client.post("/transfers/{id}/confirm", json.encode(Arrival { serial }))
}

pub fn try_to_release(id: Int, client: TestClient = support()) -> Reply {
  client.post("/surpluses/{id}/release", "")
}

// Support releases one of this rental's surpluses.
pub fn Rental.release(self, at: Int = 0) {
  id = @lender.client.get("/surpluses?booking_id={@id}").int_at("items.{at}.id")
  expect try_to_release(id).status() == 204
}

// Asks the crew to pay for one of this rental's shortages.
pub fn Rental.charge(self, at: Int = 0, cents: Int = 9000) -> Reply {
  @lender.ask_for(@shortage_id(at), cents)
}

pub fn Party.ask_for(self, shortage_id: Int, cents: Int = 9000) -> Reply {
  @client.post("/shortages/{shortage_id}/charges", json.object().put("cents", cents).finish())
}

// Agrees to a charge, declines it or withdraws it.
pub fn Party.decide(self, charge: Reply, verb: Str) -> Reply {
  @client.post("/charges/{charge.int_at("id")}/{verb}", "")
}

// The lender asks for one of this rental's shortages, and its crew agrees.
pub fn Rental.pay(self, at: Int = 0, cents: Int = 9000) {
  expect @crew.decide(@charge(at, cents), "agree").status() == 200
}

// `refused` has each shortage that couldn't be charged, with the refusal's code.
pub data Billing { paid: Int = 0, refused: List<(ShownPiece, Text)> = [] }

// The lenders of these rentals charge for all that they can of these shortages, and their crews
// agree to everything.
pub fn charge_everything(rentals: [Rental], shortages: [ShownPiece]) -> Billing {
  var billing = Billing {}
  for short in shortages {
    rental = rentals.first_where(each => each.id == short.booking_id)
      else panic("each shortage's rental is given")
    charge = rental.lender.ask_for(short.id)
    if charge.status() == 409 {
      billing.refused.push((short, charge.text_at("code")))
    } else {
      expect charge.status() == 201 and rental.crew.decide(charge, "agree").status() == 200
      billing.paid += 1
    }
  }

  billing
}

// All that a refused request must leave as it was, for these rentals.
pub fn records_of(rentals: [Rental]) -> List<Text> {
  paths =
    rentals.flat_map(each => ["/bookings/{each.id}/sheets", "/bookings/{each.id}/corrections"])
  (paths + ["/shortages", "/surpluses", "/charges"]).map(path => support().get(path).body)
}

// Three lenders, and the crew that rents from them.
pub data Cast { ann: Party, bo: Party, cy: Party, crew: Party }

pub fn with_cast(scene: fn(Cast)) {
  with_server(() => {
    _ = (add_model("Battery", "count"), add_model("Lens", "serial"))
    scene(Cast {
      ann: add_party("ann", "lender"),
      bo: add_party("bo", "lender"),
      cy: add_party("cy", "lender"),
      crew: add_party("crew", "crew"),
    })
  })
}

// Two days have passed, so a booking from the first day is already under way.
pub fn with_shoot(scene: fn(Cast)) {
  with_cast(cast => {
    move_clock(day * 2)
    scene(cast)
  })
}
