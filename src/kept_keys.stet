// The library forgets an idempotency key after a day, and a lender's device may retry later than
// that. So a late return or a correction saves its key for good, and a repeat is refused.
import error
import sql { Row }
import server/db { Tx }
import ./access { User }
import ./bookings { Booking }
import ./inputs { SentWith }

// A booking has separate keys for each of these, and for each sender.
pub type Write = late_return | correction

pub data KeptKey is Row { recorded_by: Int, key_hash: List<u8> }

// Returns the request's key, for the caller to save in this transaction. Fails if it's been used.
pub fn unused(edit tx: Tx, user: User, booking: Booking, write: Write, sent: SentWith) -> KeptKey {
  key_hash = tx.one<List<u8>>("""
    select sent.key_hash
    from (select sha256(convert_to({sent.idempotency_key}, 'UTF8')) as key_hash) sent
    where not exists (
      select 1 from {keys_of(booking, write)} kept
      where kept.recorded_by = {user.id} and kept.key_hash = sent.key_hash)
    """)
    else fail already_done(write)

  KeptKey { recorded_by: user.id, key_hash }
}

fn keys_of(booking: Booking, write: Write) -> sql.Rows<KeptKey> {
  match write {
    :late_return => "select recorded_by, key_hash from {access.late_return_keys_of(booking.id)}"
    :correction => "select recorded_by, key_hash from {access.corrections_of(booking.id)}"
  }
}

fn already_done(write: Write) -> error.Error {
  name: error.Sentence = match write {
    :late_return => "late return"
    :correction => "correction"
  }

  error.conflict("A {name} with that key is recorded already.", code: "already_done")
}
