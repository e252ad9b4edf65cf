// What becomes of a charge when its piece turns up, or turns out not to have been missing.
import sql { Row }
import server/db { Tx }
import ./access

pub data Price is Row { shortage_id: Int, cents: Int }

// Each paid shortage has one. A booking's dearest is the first to be refunded.
pub fn agreed_prices() -> sql.Rows<Price> {
  "select shortage_id, cents from {access.all_charges()} where status = 'agreed'"
}

// Withdraws these shortages' offers, and reverses what the crew has agreed to.
pub fn call_off_charges(edit tx: Tx, shortage_ids: [Int]) {
  if shortage_ids.is_empty() { return }
  tx.must_change("""
    update {access.all_charges()}
    set status = case status when 'agreed' then 'reversed' else 'withdrawn' end
    where shortage_id = any({shortage_ids}) and status in ('offered', 'agreed')
    """)
}
