fn battery(lender_id: Int, shoot_id: Int = 1) -> Stray {
  Stray { piece: Piece { model_id: 1, serial: none }, lender_id, shoot_id }
}

fn lens(serial: Str, lender_id: Int, shoot_id: Int = 1) -> Stray {
  Stray { piece: Piece { model_id: 2, serial }, lender_id, shoot_id }
}

test "one surplus battery cancels only the first of two shortages" {
  expect pair_up([battery(1), battery(2)], [battery(3)]) == [some(0), none]
}

test "a lender's own surplus is used before anyone carries one across town" {
  expect pair_up([battery(1), battery(2)], [battery(2)]) == [none, some(0)]
  expect pair_up([battery(1), battery(2)], [battery(2), battery(3)]) == [some(1), some(0)]
}

test "only an item with a serial number is recognized in another shoot" {
  surpluses = [battery(2, shoot_id: 9), lens("B", 2), lens("A", 2, shoot_id: 9)]
  expect pair_up([battery(1), lens("A", 1)], surpluses) == [none, some(2)]
}
