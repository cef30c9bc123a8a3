# Notes

## Open questions about the spec

1. **Where do deductions enter the balance?** The spec's summary has them close the balance, but its
   equation leaves them out. Here they come off the inbound weight:
   `imbalance = inbound - deductions - bales - residue - (closing stock - opening stock)`.
   So contamination that was deducted must not be weighed out again as that material's residue. If
   the plant does weigh it as residue, it would count twice, and deductions should leave the sum.
2. **Is the tolerance a weight or a percentage?** Here it's one weight for the plant, which applies
   to each material and week, in both directions. It's a setting of the server, so that a manager
   can't widen it to get a week closed.
3. **Does a correction count in the open week's balance?** Here it does, by its difference from the
   weight that it replaces. A large correction to a closed week can therefore keep the open week
   from closing, unless the stock count or another correction offsets it.
4. **What if a week really is out of tolerance?** The spec has no write-off, so neither has the
   program. That week and the material's later ones stay open, and still take tickets.

## Rules that must always hold

1. A ticket's net weight is its gross minus its tare, and a ticket whose tare exceeds its gross is
   refused.
2. A week closes only when its imbalance, in whole kilograms, is within the plant's tolerance.
3. A closed week never changes.
4. Nothing that was recorded is edited or lost. A correction is a new line in an open week that
   names the original, and no kilogram is counted twice.
5. No stock appears or vanishes between weeks: each opens with what the last one closed with.
6. No more is deducted from a load than it weighed.
7. Auditors can read everything, and change nothing.
