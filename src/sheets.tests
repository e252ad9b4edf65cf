import keys { KeyChecks }
import server/scenarios { Reply }
import ./scenes { batteries, book, expect_refusal, lens, with_cast }

with scenarios
with Keys, KeyChecks = scenes.test_keys()

test "a sheet has serial numbers where they exist, and counts where they don't" {
  with_cast(cast => {
    rental = book(cast.ann, cast.crew)
    for bad in [
      `{"model_id":1,"serial":"A"}`,
      `{"model_id":1}`,
      `{"model_id":2,"count":1}`,
      `{"model_id":2,"serial":"A","count":2}`,
      `{"model_id":9,"count":1}`,
      lens("--"),
      lens("l-1"),
    ] {
      refused = rental.hand_over([lens("L1"), bad])
      expect refused.status() == 400 and refused.text_at("field") == "lines[1]"
    }

    expect rental.hand_over([batteries(0)]).status() == 400
    expect rental.hand_over([batteries(1000), lens("L1")]).status() == 400
    expect rental.hand_over([batteries(999), lens("l-1")]).status() == 200

    shown = cast.crew.client.get("/bookings/{rental.id}/sheets")
    expect shown.int_at("items.size") == 2
    expect shown.int_at("items.0.count") == 999 and shown.text_at("items.1.serial") == "L1"
    expect cast.bo.client.get("/bookings/{rental.id}/sheets").status() == 404
  })
}

fn expect_bad_field(reply: Reply, field: Str) {
  expect reply.status() == 400 and reply.text_at("field") == field
}

test "a sheet's bounds are checked before its booking's status, and a correction's after it" {
  with_cast(cast => {
    (ann, zero) = (book(cast.ann, cast.crew), [batteries(0)])
    unknown: List<Text> = [`{"model_id":9,"count":1}`]
    expect_bad_field(ann.take_back(zero), "lines[0].count")
    for refusal in [ann.take_back(unknown), ann.correct("return", add: zero)] {
      expect_refusal(refusal, "wrong_status")
    }

    expect ann.hand_over([batteries(4)]).status() == 200
    expect_bad_field(ann.take_back(zero), "lines[0].count")
    expect_bad_field(ann.take_back(unknown), "lines[0]")
    expect_bad_field(ann.correct("handover", add: zero), "add[0]")
  })
}
