expect plain_serial("ab-12 34") == "AB1234"
expect plain_serial("007") == "007"
expect plain_serial(" - ") is none
expect plain_serial("Ä1") is none

fn battery() -> Piece { Piece { model_id: 1, serial: none } }
fn lens(serial: Str) -> Piece { Piece { model_id: 2, serial } }

test "counted pieces are compared by number" {
  expect compare([battery(), battery(), battery()], [battery()])
    == Differences { short: [battery(), battery()], surplus: [] }
  expect compare([], [battery()]) == Differences { short: [], surplus: [battery()] }
}

test "a lens of the same model doesn't stand in for the one that went out" {
  expect compare([lens("A"), battery(), lens("B")], [lens("C"), lens("A"), battery()])
    == Differences { short: [lens("B")], surplus: [lens("C")] }
}
