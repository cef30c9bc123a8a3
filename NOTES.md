# Notes

## Rules that must always hold

1. A ticket's net weight is its gross minus its tare, and a ticket whose tare exceeds its gross is
   refused.
2. A week closes only if its imbalance, in whole kilograms, as an auditor works it out from its
   downloads, is within the tolerance that the settings give it.
3. A closed week never changes, and has no pending adjustment, whatever races its closing.
4. Nothing that was recorded is edited or lost, whether it's a line, an opening, a proposal or a
   decision.
5. A ticket or a deduction counts exactly its last figure, whichever programs write at once. A
   correction is a new line in an open week, and names the original.
6. No stock appears or vanishes between weeks. The first opens with the last opening that's listed,
   even when changes race each other or a closing, and each other with what the one before closed
   with.
7. No more is deducted from a load than it weighed.
8. An adjustment counts only if a grader proposed it and a manager approved it, and then exactly
   once, in its own week. An approval never ignores its body.
9. Only an operator moves a ticket, and a move is saved whole or not at all, even when moves in
   opposite directions race.
10. Auditors can read everything, and change nothing.
11. Nothing is saved for someone who has been disabled or has signed out, even if their request had
    already begun.
12. A week's report never ignores a name in its query. Whoever asks for one material never gets
    another's rows, nor an empty answer for a material that doesn't exist.
13. The reply to a new line is the line that its caller recorded.

## Other rules

### Closing a week

- A week's tolerance is rounded down, is at most 1,000,000 kg, and applies in both directions. An
  open week shows it so far, and a closed week keeps the one that it closed under. Neither a manager
  nor an adjustment can widen it.
- A material's weeks close in order, even empty ones. One that's out of tolerance stays open, as do
  the later ones, and they still take tickets and adjustments.
- Each material closes on its own, so a new one may begin in a week that others have closed. That
  week's downloads of all materials then gain its rows.

### Tickets and deductions

- A ticket goes in the week of its `day`, which is today unless it's given, and can't be in the
  future. If that week is closed, the ticket is refused, and has to be dated in an open one.
- Every bale has a grade, and nothing else has one.
- Only an inbound load has deductions. Contamination that was deducted must not be weighed out again
  as that material's residue, or it would count twice.
- A correction, a deduction or a line of a move goes in its ticket's week while its material has that
  open, and otherwise in the earliest open week. It counts toward that week's balance and tolerance.
  So a large one can keep the week from closing, unless the stock count, another correction or an
  adjustment offsets it.
- A correction can't change a ticket's material, kind or day. For the material, move it. For the
  others, correct its deductions and then the ticket to 0 kg, and record it again.

### Moves

- A moved ticket keeps its kind and day, and its label, grade and weights as last corrected.
- A move gets 422 `same_material` if it's to the ticket's own material. It gets 409 if the ticket is
  dated before the new one's first week (`before_first_week`), if either week has no room
  (`week_full`), or until a grader has corrected the load's deductions to 0 kg (`has_deductions`).
  Each 409 says what to do instead.
- A moved ticket's old ids take no more corrections, deductions or moves, and nor do its old
  deductions. They get 409 `ticket_moved`, with the id that the move gave it.

### Adjustments

- Any open week that has begun takes an adjustment. A balance shows its approved losses and gains
  apart, and never nets them.
- A pending adjustment can always be decided, even if its grader has been disabled. A decision is
  final, so a wrong approval is offset by an opposite adjustment. A second decision gets
  `already_decided`, even once the week has closed.
- A closing's refusal for a pending adjustment comes before `out_of_tolerance`, and after the others.

### Materials

- A material's first week and opening stock can be changed until that week closes, but the first
  week can't move past a ticket of any weight, or an adjustment of any status. A material can't be
  renamed or removed.
- Each accepted request to add or change a material records one opening, even if it repeats the
  last figures. A refused one records none.
- A material has a balance in every week from its first. In a week where it has nothing, its lists
  and downloads are empty.

### Accounts

- A role includes no other, so a manager's account can't record tickets or deductions, or propose an
  adjustment.
- An account's role never changes, and nobody can reset another's password. Disable the account
  and add a new one. A manager can disable any account but their own.
- A session lasts 16 hours.

### Limits

- A weighing is at most 1,000,000 kg, a stock 1,000,000,000 kg, a label or a grade 100 bytes, and
  a reason 500 bytes. An adjustment is 1 to 1,000,000 kg.
- A material's week takes new tickets and deductions until it has 20,000 lines, and corrections
  until it has 40,000. A move counts as a correction in one week and a new ticket in the other. A
  week also holds 1,000 adjustments, rejected ones included, and one can stand in for a load that
  didn't fit. A week that's full of both never closes unless it balances once they're decided.
- A download of all materials that's over about 100 MB gets 507, and has to be fetched a material at
  a time, which always fits. A material's list of openings has room for 100,000 with the longest
  reasons.
