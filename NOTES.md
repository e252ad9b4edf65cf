# Notes

## Open questions about the spec
- **What if a piece turns up after the crew has agreed to pay for it?** We read "never charged" strictly. The charge is reversed, and the piece goes back to its lender.
- **What if a lender records someone else's piece, and then loses it, or had miscounted?** The crew is still never charged. That lender owes the piece, and it stays on support's list until its owner confirms that it arrived. The spec gives no way for one lender to pay another.
- **Which rentals count as overlapping?** We take one crew's rentals that overlap directly or through others, and call them a shoot. Counted pieces are compared within a shoot. A serial number is looked for in every return, whoever the crew was.
- **Does the service move money?** We assume not. It records what a lender asked and the crew agreed, for the marketplace to collect or refund.

## Rules that must always hold
1. A piece found in another lender's return is never charged as lost.
2. A serial-numbered item is settled only by that same item, or by a payment that the crew agreed to.
3. Each surplus accessory cancels at most one shortage.
4. Every piece that went out and didn't come back is listed as short, and no other is.
5. Nobody is charged twice for one piece, or while a kit that it could be in is still out.
6. Lenders and crews see and change only their own rentals.
