# Notes

## Open questions about the spec

1. Should every route refuse what it doesn't use, as approvals and a week's reports do? For now
   signing out, disabling and enabling ignore a body, and the other routes ignore a query. So
   `POST /adjustments/1/approve?kg=100` approves the whole adjustment.

## Rules that must always hold

1. A ticket's net weight is its gross minus its tare, and a ticket whose tare exceeds its gross is
   refused.
2. A week closes only if its imbalance, in whole kilograms, as an auditor works it out from its
   downloads, is within the tolerance that the settings give it.
3. A closed week never changes.
4. Nothing that was recorded is edited or lost. A correction is a new line in an open week that
   names the original, and no kilogram is counted twice.
5. No stock appears or vanishes between weeks: each opens with what the last one closed with.
6. No more is deducted from a load than it weighed.
7. Auditors can read everything, and change nothing.
8. Nothing is saved for someone who has been disabled or has signed out, even if their request had
   already begun.
9. No opening is ever edited or lost, and the last one listed is the one that the books use, even
   when changes race each other or a closing.
10. An auditor who asks for one material never gets another's rows, nor an empty answer for a
    material that doesn't exist.
11. An adjustment counts only if a grader proposed it and a manager approved it, and then exactly
    once, in its own week. No proposal or decision is ever edited or lost.
12. A closed week has no pending adjustment and never gains one, even when proposals, decisions and
    closings race.
13. A move is saved whole or not at all, even when moves in opposite directions race.
14. Only an operator moves a ticket.
15. A ticket or a deduction counts exactly its last figure, whichever programs write at once.
16. An approval never ignores its body.
17. The reply to a new line is the line that its caller recorded.
18. A week's report never ignores a name in its query.

## Other rules

- Deductions come off the inbound weight. So contamination that was deducted must not be weighed
  out again as that material's residue, or it would count twice.
- A material's tolerance for a week is `TOLERANCE_PER_MILLE` thousandths of its inbound weight less
  its deductions, rounded down, but never below `TOLERANCE_KG` or above 1,000,000 kg. It applies in
  both directions, and an open week shows it so far. Neither a manager nor an adjustment can widen
  it.
- A week that's out of tolerance stays open, as do the material's later ones, and they still take
  tickets and adjustments.
- An adjustment is a loss or a gain of 1 to 1,000,000 kg that no scale weighed. Any open week that
  has begun takes one. A balance shows its approved losses and gains apart, and never nets them.
- A pending adjustment can always be decided, even if its grader has been disabled. A decision is
  final, so a wrong approval is offset by an opposite adjustment. A second decision gets
  `already_decided`, even once the week has closed.
- A week with a pending adjustment can't close. That refusal comes before `out_of_tolerance`, and
  after the others.
- Each material closes on its own, so a new one may begin in a week that others have closed. That
  week's downloads of all materials then gain its rows.
- A ticket goes in the week of its `day`, which is today unless it's given, and can't be in the
  future. If that week is closed, the ticket is refused, and has to be dated in an open one. Its
  label can give the true day.
- A week can close only once its Sunday is over, and after the material's earlier weeks, even
  empty ones.
- A correction or a deduction goes in its ticket's week while that's open, and otherwise in the
  material's earliest open week.
- A correction counts in that open week, by its difference from the weight that it replaces. So a
  large one can keep the week from closing, unless the stock count, another correction or an
  adjustment offsets it.
- A ticket or a deduction that's already stored with lines that don't add up to its last figure keeps
  them, and can't be corrected or moved by a request. Another program can put it right, with a
  correction whose `replaced_kg` is the sum of its `counted_kg`.
- A correction can't change a ticket's material, kind or day. For the material, move it. For the
  others, correct it to 0 kg, and record it again. Its deductions have to be corrected first.
- A move is two lines: a last correction, to 0 kg, in the old material, and a new ticket in the
  other, with the same kind and day, and the label, grade and weights as last corrected. Each goes
  in the week of that day while its material has that open, and otherwise in its earliest open week.
- A ticket may move after its week has closed. Like a correction, each line then counts toward the
  tolerance of the open week that it goes in.
- Deductions don't move with a load. A grader withdraws them first, and may deduct again afterwards.
- A moved ticket's old ids take no more corrections, deductions or moves, and nor do its old
  deductions. They get 409 `ticket_moved`, with the id that the move gave it.
- A move gets 422 `same_material` if it's to the ticket's own material, and 409 if the ticket is
  dated before the new one's first week (`before_first_week`), if its deductions don't come to 0 kg
  (`has_deductions`), or if either week has no room (`week_full`). Each 409 says what to do instead.
- Only an inbound load has deductions. Every bale has a grade, and nothing else has one.
- A material's first week and opening stock can be changed until that week closes, but the first
  week can't move past a ticket, even one of 0 kg, or an adjustment of any status. A material can't
  be renamed or removed.
- Each accepted request to add or change a material records one opening, even if it repeats the
  last figures. A refused one records none. A material from before openings were kept begins with
  one that has its stored figures, and no reason, recorder or time.
- A closed week keeps the tolerance that it closed under, whatever the settings are later.
- A role includes no other, so a manager's account can't record tickets or deductions, or propose an
  adjustment. A manager does choose each new account's first password, and nobody is made to change
  it. Only the log shows who added an account.
- Names that only look alike are different accounts.
- An account's role never changes, and nobody can reset another's password. Disable the account
  and add a new one. A manager can disable any account but their own.
- An auditor can sign out and change their own password. A session lasts 16 hours.
- Another program can't choose the id of a ticket, a deduction, an adjustment or an opening. New ids
  follow any that were imported before that rule, unless those have over 15 digits.
- A stored time is finite, and no later than April 20237, which is as far as the server can show.
  One that was stored before that rule still gives its reports 500. If it's a pending adjustment's,
  only another program can decide that.
- A weighing is at most 1,000,000 kg, a stock 1,000,000,000 kg, a label or a grade 100 bytes, and
  a reason 500 bytes.
- A material's week takes new tickets and deductions until it has 20,000 lines, and corrections
  until it has 40,000. A move counts as a correction in one week and a new ticket in the other.
  Apart from those a week holds 1,000 adjustments, rejected ones included. One that's full of both
  can still close, but if it doesn't balance once they're decided, it never can.
- A full week gets no more room. One that's short of a load which it couldn't take closes by an
  adjustment.
- A real material with nothing in a week has empty lists and downloads. It has a balance in every
  week from its first.
- A download is built in memory. One of all materials that's over about 100 MB gets 507, and has to
  be fetched a material at a time, which always fits. A material's list of openings is built in
  memory too, and has room for 100,000 with the longest reasons.
