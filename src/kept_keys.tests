import keys { KeyChecks }
import server/scenarios { day, move_clock }
import ./scenes { batteries, correction, expect_refusal, rent, support, with_cast }

with scenarios
with Keys, KeyChecks = scenes.test_keys()

test "a late return and a correction don't use up each other's keys" {
  with_cast(cast => {
    ann = rent(cast.ann, cast.crew, [batteries(4)])
    _ = ann.take_back([])
    client = support().with_header("idempotency-key", "key")
    writes = [
      ("/bookings/1/late-returns", scenes.sheet([batteries(1)]), "A late return with that key"),
      ("/bookings/1/corrections", correction("return", add: [batteries(1)]), "A correction with"),
    ]

    for (path, body, _) in writes {
      expect client.post(path, body).status() == 200
      move_clock(day * 2)
    }

    for (path, body, why) in writes {
      again = client.post(path, body)
      expect_refusal(again, "already_done")
      expect again.contains(why)
    }
  })
}
