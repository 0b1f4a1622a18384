# Notes

## Open questions
SPEC.md is silent on these. Each has the answer that the program gives today.
- **Does a counteroffer hold the ship?** Yes, whichever side proposed it. It replaces the open offer
  with a new firm one, and if it doesn't fit, the old one stands. If a customer counters and the desk
  won't hold the ship on those terms, record the offer as declined.
- **When does an acceptance count?** When its command has the locks, by this machine's clock. It
  can't be backdated, so one that waits for a lock until the deadline has come is late.
- **Is loading a day or a window (a laycan)?** A day. To hold a whole window, give its first day, and
  the day on which discharge would end if loading began on its last.
- **Can the desk take a promise back?** No. An offer ends only by an answer or its deadline, and an
  agreed voyage can move to another ship but can't be canceled.
- **Does a substitution need the customer's consent, or a ship of the same size?** That's left to the
  trader. The program knows only where ships are, and when.

## Rules that must always hold
1. Every ship could honor all her open offers and agreed voyages together, including travel between
   them, whichever of the offers are accepted.
2. An acceptance and an expiry never both win, even if the clock is set back.
3. Substituting a ship either moves the whole promise or leaves the original standing.
4. A cargo is never promised twice, and nobody is held to terms other than those they accepted.
5. An offer that fits is recorded, and a refusal names what really stands in its way.
6. What a trader was told is recorded stays recorded, through a kill, a power cut or another trader's
   command.
