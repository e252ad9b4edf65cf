import keys { KeyChecks }
import sql { Sql }
import server/scenarios { day, move_clock }
import server/test_db
import ./database
import ./main
import ./scenes {
  batteries, book, charge_statuses, column, correction, expect_refusal, lens, rent, support,
  with_cast,
}

with scenarios
with Keys, KeyChecks = scenes.test_keys()

test "a lender corrects a miscount, and the return is compared with the corrected handover" {
  with_cast(cast => {
    ann = rent(cast.ann, cast.crew, [batteries(2), batteries(2)])
    reply = ann.send_correction(cast.ann.client, correction("handover", remove: [batteries(3)]))
    expect reply.status() == 200 and reply.text_at("status") == "out"
    move_clock(day)
    expect ann.correct("handover", add: [batteries(2)]).status() == 200

    expect column(cast.crew.client, "/bookings/1/sheets", "count") == ["1", "2"]
    expect column(cast.crew.client, "/bookings/1/sheets", "recorded_at")
      == List.filled(2, reply.text_at("handed_over_at"))
    _ = ann.take_back([batteries(2)])
    expect ann.shortages() == ["lost"]
  })
}

test "whoever sees a booking sees its corrections, oldest first" {
  with_cast(cast => {
    (ann, bo) = (rent(cast.ann, cast.crew, [batteries(4)]), rent(cast.bo, cast.crew, [lens("B")]))
    body = `{"sheet":"handover","reason":"One was Bo's","remove":[{"model_id":1,"count":1}]}`
    _ = ann.send_correction(cast.ann.client, body)
    move_clock(day)
    _ = (ann.correct("handover", add: [batteries(2)]), bo.correct("handover", add: [batteries(1)]))

    for client in [cast.crew.client, cast.ann.client, support()] {
      listed = client.get("/bookings/1/corrections")
      expect listed.int_at("items.size") == 2
      expect listed.json_at("items.0").starts_with(
        `{"id":1,"sheet":"handover","remove":[{"model_id":1,"count":1}],"add":[],`
          + `"reason":"One was Bo's","recorded_by":2,"recorded_at":"2027-03-01T`
      )
      expect listed.json_at("items.1.add") == `[{"model_id":1,"count":2}]`
      expect listed.text_at("items.1.recorded_at").starts_with("2027-03-02T")
    }

    expect cast.bo.client.get("/bookings/1/corrections").status() == 404
  })
}

test "the crew can't correct a sheet, and nor can its lender once the kit is back" {
  with_cast(cast => {
    ann = rent(cast.ann, cast.crew, [batteries(4)])
    body = correction("handover", add: [batteries(1)])
    expect ann.send_correction(cast.crew.client, body).status() == 403
    expect ann.send_correction(cast.bo.client, body).status() == 404
    _ = ann.take_back([])
    for sheet in ["handover", "return", "late_return"] {
      expect ann.send_correction(cast.ann.client, correction(sheet)).status() == 403
    }
  })
}

test "a correction's key is needed, is kept for good, and isn't used up by a refusal" {
  with_cast(cast => {
    ann = rent(cast.ann, cast.crew, [batteries(4)])
    body = correction("handover", remove: [batteries(1)])
    expect support().post("/bookings/1/corrections", body).status() == 400
    expect ann.send_correction(support(), correction("handover"), "key").status() == 400
    for _ in 0..2 {
      expect ann.send_correction(support(), body, "key").status() == 200
    }

    move_clock(day * 2)
    for again in [body, correction("return")] {
      expect ann.send_correction(support(), again, "key").text_at("code") == "already_done"
    }

    expect ann.send_correction(cast.ann.client, body, "key").status() == 200
    expect column(support(), "/bookings/1/sheets", "count") == ["2"]
  })
}

test "a sheet that isn't recorded is refused before a bad reason or line" {
  with_cast(cast => {
    (booked, out) = (book(cast.ann, cast.crew), rent(cast.ann, cast.crew, [batteries(1)]))
    for (rental, sheet) in [(booked, "handover"), (out, "return"), (out, "late_return")] {
      body = correction(sheet, add: [batteries(0), lens("A".repeat(65))], reason: "x".repeat(1001))
      expect_refusal(rental.send_correction(support(), body), "wrong_status")
    }
  })
}

test "a bad reason or line is refused before a piece that isn't on the sheet" {
  with_cast(cast => {
    (ann, too_many) = (rent(cast.ann, cast.crew, [batteries(4)]), [batteries(5)])
    for reason in ["", " \n\u{a0}", "é".repeat(500) + "x", "a\u{0}b"] {
      body = correction("handover", remove: too_many, reason: reason)
      expect ann.send_correction(support(), body).status() == 400
    }

    expect ann.correct("handover").status() == 400
    for bad in [batteries(0), batteries(1001), lens("-"), lens("A".repeat(65)), `{"model_id":9}`] {
      for (refusal, field) in [
        (ann.correct("handover", remove: too_many + [bad]), "remove[1]"),
        (ann.correct("handover", remove: too_many, add: [bad]), "add[0]"),
      ] {
        expect refusal.status() == 400 and refusal.text_at("field") == field
      }
    }

    in_both = ann.correct("handover", remove: too_many, add: [lens("A"), batteries(1)])
    expect in_both.status() == 400 and in_both.text_at("field") == "add[1]"
    longest = correction("handover", add: [batteries(1)], reason: "é".repeat(500))
    expect ann.send_correction(support(), longest).status() == 200
  })
}

test "a correction can't remove more than a sheet has, overfill it or empty a handover" {
  with_cast(cast => {
    ann = rent(cast.ann, cast.crew, [batteries(4)])
    expect_refusal(
      ann.correct("handover", [batteries(3), batteries(2)]),
      "not_on_sheet",
      "remove[1]",
    )
    expect ann.correct("handover", remove: [batteries(4)]).status() == 400
    expect ann.correct("handover", add: [batteries(997)]).status() == 400
    expect column(support(), "/bookings/1/sheets", "count") == ["4"]
    expect column(support(), "/bookings/1/corrections", "id").is_empty()
    expect ann.correct("handover", add: [batteries(996)]).status() == 200
  })
}

test "an added item meets a sheet's own refusals, after not_on_sheet and before moved_on" {
  with_cast(cast => {
    ann = rent(cast.ann, cast.crew, [lens("A"), lens("B")])
    _ = (ann.take_back([lens("A")]), ann.take_back_late([lens("B")]))
    _ = rent(cast.bo, cast.crew, [lens("LOST"), lens("BACK")]).take_back([lens("BACK")])
    _ = rent(cast.cy, cast.crew, [lens("OUT"), lens("B")])
    before = scenes.records_of([ann])

    added: List<Text> = [lens("BACK"), lens("LOST"), lens("OUT"), lens("a")]
    expect_refusal(ann.correct("handover", [lens("C")], added), "not_on_sheet", "remove[0]")
    expect_refusal(ann.correct("return", [lens("A"), lens("a")]), "not_on_sheet", "remove[1]")
    for twice in [added, added[..3] + [lens("back")]] {
      refusal = ann.correct("handover", add: twice)
      expect refusal.status() == 400 and refusal.text_at("field") == "add[3]"
    }

    expect_refusal(ann.correct("handover", add: added[..3]), "item_out", "add[2]")
    expect_refusal(ann.correct("handover", add: added[..2]), "item_missing", "add[1]")
    expect_refusal(ann.correct("handover", add: added[..1]), "moved_on", "add[0]")
    expect_refusal(
      ann.correct("return", add: [lens("OUT"), lens("B")]),
      "already_returned",
      "add[1]",
    )
    expect_refusal(ann.correct("return", add: [lens("C"), lens("OUT")]), "moved_on", "add[1]")
    expect_refusal(ann.correct("late_return", [lens("B")]), "moved_on", "remove[0]")
    expect scenes.records_of([ann]) == before
  })
}

test "a late return's item has moved on only if it went out after that late return" {
  with_cast(cast => {
    ann = rent(cast.ann, cast.crew, [batteries(1)])
    _ = (ann.take_back([]), ann.take_back_late([lens("A")]))
    _ = (rent(cast.bo, cast.crew, [lens("A"), lens("B")]), ann.take_back_late([lens("B")], "next"))
    expect_refusal(ann.correct("late_return", [lens("B"), lens("A")]), "moved_on", "remove[1]")
    expect ann.correct("late_return", [lens("B")]).status() == 200
    expect ann.take_back_late([lens("B")], "again").status() == 200
    expect ann.surpluses() == ["unclaimed", "voided", "unclaimed"]
  })
}

test "whatever fails, a correction that's sent again is made once, and whole" {
  set_time_limit(5m)
  with_cast(cast => {
    ann = rent(cast.ann, cast.crew, [batteries(3), lens("A")])
    _ = (ann.take_back([lens("B")]), cast.crew.decide(ann.charge(at: 3), "agree"))
    body = correction("handover", [batteries(1), lens("A")], [lens("B")])
    _ = simulate(() => ann.send_correction(support(), body, "key"))

    expect ann.send_correction(support(), body, "key").status() == 200
    expect ann.shortages() == ["lost", "lost", "voided", "voided"] and ann.surpluses() == ["voided"]
    expect charge_statuses() == ["reversed"]
    expect column(support(), "/bookings/1/corrections", "id").size == 1
  })
}

// What the build before corrections could leave: Ann's return was empty, and her lens is paid for.
const steps_before_corrections = 29
const lens_paid_for: Sql = """
  insert into account (name, role) values ('ann', 'lender'), ('crew', 'crew');
  insert into model (name, name_key, tracking)
    values ('Battery', 'battery', 'count'), ('Lens', 'lens', 'serial');
  insert into kit (lender_id, name) values (2, 'Kit');
  insert into booking (
      kit_id, lender_id, crew_id, starts_at, ends_at, status, handed_over_at, returned_at, shoot_id)
    values (1, 2, 3, '2027-02-01Z', '2027-02-03Z', 'returned', now(), now(), 1);
  insert into sheet_line (booking_id, sheet, model_id, serial, count, recorded_by)
    values (1, 'handover', 2, 'A', 1, 2);
  with short as (
    insert into shortage (booking_id, model_id, serial, state) values (1, 2, 'A', 'paid')
    returning id)
  insert into charge (shortage_id, cents, status) select id, 9000, 'agreed' from short
  """

test "a sheet that an earlier build recorded can be corrected" {
  steps = database.Migrations.steps[..steps_before_corrections]
  test_db.run(main.main, steps, inserts: [lens_paid_for], () => {
    client = support().with_header("idempotency-key", "key")
    reply = client.post("/bookings/1/corrections", correction("return", add: [lens("A")]))
    expect reply.status() == 200 and column(support(), "/shortages", "status") == ["voided"]
    expect charge_statuses() == ["reversed"]
  })
}

// What the build before releases gave way could leave: a correction has left Ann's battery
// lost again, beside one in her late return that was released.
const steps_before_releases_gave_way = 46
const battery_lost_again: Sql = """
  insert into account (name, role) values ('ann', 'lender'), ('crew', 'crew');
  insert into model (name, name_key, tracking) values ('Battery', 'battery', 'count');
  insert into kit (lender_id, name) values (2, 'Kit');
  insert into booking (
      kit_id, lender_id, crew_id, starts_at, ends_at, status, handed_over_at, returned_at, shoot_id)
    values (1, 2, 3, '2027-02-01Z', '2027-02-03Z', 'returned', now(), now(), 1);
  insert into correction (booking_id, sheet, removed, added, reason, recorded_by, key_hash)
    values (1, 'late_return', '[]', '[]', 'A slip', 1, '');
  insert into sheet_line (booking_id, sheet, model_id, count, recorded_by)
    values (1, 'handover', 1, 1, 2), (1, 'late_return', 1, 1, 2);
  insert into surplus (booking_id, model_id, state) values (1, 1, 'released');
  insert into shortage (booking_id, model_id, correction_id) values (1, 1, 1)
  """

test "an earlier build's loss isn't charged beside a release, which gives way at a correction" {
  steps = database.Migrations.steps[..steps_before_releases_gave_way]
  test_db.run(main.main, steps, inserts: [battery_lost_again], () => {
    ann = scenes.with_token("ann", support().post("/accounts/2/token", "").text_at("token"))
    expect ann.post("/shortages/1/charges", `{"cents":9000}`).text_at("code") == "was_found"

    client = support().with_header("idempotency-key", "key")
    reply = client.post("/bookings/1/corrections", correction("handover", add: [batteries(1)]))
    expect reply.status() == 200
    expect column(support(), "/shortages", "status") == ["recovered", "lost"]
    expect ann.post("/shortages/2/charges", `{"cents":9000}`).status() == 201
  })
}
