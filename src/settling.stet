// How one missing piece is settled. Every change to a shortage's state is decided here.
import sql { Row }
import ./pieces { Piece }

pub type State =
  | missing    // It's in no return that has been recorded.
  | offered    // Its lender has asked the crew to pay for it.
  | paid       // The crew has agreed to.
  | found      // It's in another lender's return.
  | recovered  // Its lender has it again.
  | voided     // The corrected sheets don't lack it.

pub State is Row

// The last two come from corrections, which can take away a shortage or the surplus that cancels
// it.
pub type Event = turn_up(Piece) | receive(Piece) | offer | agree | call_off | void | unpair

pub type Refusal =
  | other_piece
  | was_found
  | not_swapped
  | kits_out
  | already_charged
  | no_offer
  | settled
  | voided
  | already_delivered

// `is_waiting` says whether the crew still has a kit that the piece could be in, and `is_confirmed`
// whether its lender has confirmed a transfer of it. Only a correction's events look at that.
pub data Case { piece: Piece, state: State, is_waiting: Bool, is_confirmed: Bool = false }

pub fn Case.after(self, event: Event) -> State {
  // A piece is found just when that same piece turns up, even if it was paid for.
  claim (succeeds and result == :found)
    == (@state is not :recovered | :voided and event == :turn_up(@piece))

  // Only a correction undoes that, and nothing that happens to another piece changes it.
  claim if succeeds and @state is :found | :recovered and event is not :void | :unpair {
    result is :found | :recovered
  }

  claim if event is :turn_up(piece) | :receive(piece) and piece != @piece { fails }

  // It's settled only by that same piece, or by agreeing to an offer.
  claim (succeeds and result == :recovered) == (@state == :found and event == :receive(@piece))
  claim (succeeds and result == :paid)
    == (@state == :offered and event == :agree and not @is_waiting)

  // A lost piece can be charged, but not early, and not twice.
  claim (succeeds and result == :offered)
    == (@state == :missing and event == :offer and not @is_waiting)
  claim if succeeds and @state == :paid { event == :turn_up(@piece) or event == :void }
  claim if @state == :recovered and event is not :void | :unpair { fails }

  // Calling off an offer leaves the piece missing, as does losing its surplus. Nothing else does.
  claim (succeeds and result == :missing)
    == ((@state == :offered and event == :call_off)
      or (@state is :found | :recovered and event == :unpair and not @is_confirmed))

  // A correction can void any shortage, for good, but never undoes a confirmed transfer.
  claim (succeeds and result == :voided)
    == (@state != :voided and event == :void and not @is_confirmed)
  claim if @state == :voided { fails }
  claim if @state == :recovered and @is_confirmed { fails }

  if @state == :voided { fail Refusal.voided }
  if event is :void | :unpair {
    if @is_confirmed { fail Refusal.already_delivered }
  } else if @state == :recovered {
    fail Refusal.settled
  }

  match event {
    :turn_up(piece) => {
      if piece != @piece { fail Refusal.other_piece }
      :found
    }
    :receive(piece) => {
      if @state != :found { fail Refusal.not_swapped }
      if piece != @piece { fail Refusal.other_piece }
      :recovered
    }
    :offer => {
      if @state == :found { fail Refusal.was_found }
      if @state != :missing { fail Refusal.already_charged }
      if @is_waiting { fail Refusal.kits_out }
      :offered
    }
    :agree => {
      if @state != :offered { fail Refusal.no_offer }
      if @is_waiting { fail Refusal.kits_out }
      :paid
    }
    :call_off => {
      if @state != :offered { fail Refusal.no_offer }
      :missing
    }
    :void => :voided
    :unpair => {
      if @state is not :found | :recovered { fail Refusal.not_swapped }
      :missing
    }
  }
}
