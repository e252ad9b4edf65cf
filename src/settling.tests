fn lens(serial: Str) -> Piece { Piece { model_id: 2, serial } }

fn replay(events: [Event], is_waiting: Bool = false) -> State {
  var state = State.missing
  for event in events {
    state = Case { piece: lens("A"), state, is_waiting }.after(event)
  }

  state
}

test "a lost piece is paid for once, after an offer" {
  expect replay([:offer, :call_off, :offer, :agree]) == :paid
  expect replay([:agree]) fails :no_offer
  expect replay([:offer, :agree, :offer]) fails :already_charged
  expect replay([:offer], is_waiting: true) fails :kits_out
}

test "a piece that turns up isn't charged, even if it had been" {
  expect replay([:turn_up(lens("A")), :offer]) fails :was_found
  expect replay([:offer, :turn_up(lens("A")), :agree]) fails :no_offer
  expect replay([:offer, :agree, :turn_up(lens("A")), :receive(lens("A"))]) == :recovered
}

test "another lens of the same model settles nothing" {
  expect replay([:turn_up(lens("B"))]) fails :other_piece
  expect replay([:turn_up(lens("A")), :receive(lens("B"))]) fails :other_piece
}

test "a voided shortage is final, and one that loses its surplus can be charged again" {
  expect replay([:offer, :agree, :void]) == :voided
  expect replay([:void, each(:offer, :turn_up(lens("A")), :unpair, :void)]) fails :voided
  expect replay([:turn_up(lens("A")), :receive(lens("A")), :unpair, :offer, :agree]) == :paid
}

test "a correction can't undo a confirmed transfer" {
  confirmed = Case { piece: lens("A"), state: :recovered, is_waiting: false, is_confirmed: true }
  expect confirmed.after(each(:void, :unpair)) fails :already_delivered
}
