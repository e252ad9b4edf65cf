// How one missing piece is settled. Every change to a shortage's state is decided here.
import sql { Row }
import ./pieces { Piece }

pub type State =
  | missing    // It's in no return that has been recorded.
  | offered    // Its lender has asked the crew to pay for it.
  | paid       // The crew has agreed to.
  | found      // It's in another lender's return.
  | recovered  // Its lender has it again.

pub State is Row

pub type Event = turn_up(Piece) | receive(Piece) | offer | agree | call_off

pub type Refusal =
  | other_piece
  | was_found
  | not_swapped
  | kits_out
  | already_charged
  | no_offer
  | settled

// `is_waiting` says whether the crew still has a kit that the piece could be in.
pub data Case { piece: Piece, state: State, is_waiting: Bool }

pub fn Case.after(self, event: Event) -> State {
  // A piece is found just when that same piece turns up, even if it was paid for.
  claim (succeeds and result == :found) == (@state != :recovered and event == :turn_up(@piece))

  // It's never charged after that, and nothing that happens to another piece changes it.
  claim if succeeds and @state is :found | :recovered { result is :found | :recovered }
  claim if event is :turn_up(piece) | :receive(piece) and piece != @piece { fails }

  // It's settled only by that same piece, or by agreeing to an offer.
  claim (succeeds and result == :recovered) == (@state == :found and event == :receive(@piece))
  claim (succeeds and result == :paid)
    == (@state == :offered and event == :agree and not @is_waiting)

  // A lost piece can be charged, but not early, and not twice.
  claim (succeeds and result == :offered)
    == (@state == :missing and event == :offer and not @is_waiting)
  claim if succeeds and @state == :paid { event == :turn_up(@piece) }
  claim if @state == :recovered { fails }

  // Calling off an offer leaves the piece missing, and nothing else does.
  claim (succeeds and result == :missing) == (@state == :offered and event == :call_off)

  if @state == :recovered { fail Refusal.settled }
  match event {
    :turn_up(piece) => {
      if piece != @piece { fail Refusal.other_piece }
      :found
    }
    :receive(piece) => {
      if @state != :found { fail Refusal.not_swapped }
      if piece != @piece { fail Refusal.other_piece }
      :recovered
    }
    :offer => {
      if @state == :found { fail Refusal.was_found }
      if @state != :missing { fail Refusal.already_charged }
      if @is_waiting { fail Refusal.kits_out }
      :offered
    }
    :agree => {
      if @state != :offered { fail Refusal.no_offer }
      if @is_waiting { fail Refusal.kits_out }
      :paid
    }
    :call_off => {
      if @state != :offered { fail Refusal.no_offer }
      :missing
    }
  }
}
