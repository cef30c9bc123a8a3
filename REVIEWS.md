# Reviews

## 2027-01-07, at 218a772: no bug found

### What was tried, on the built server

- Odd text, weights, dates, ids and queries, README.md's example, a plant a day ahead of UTC, and a
  database with its own date style and time zone.
- Every route of the books and accounts as a stranger, each write to them in each role, and two
  managers disabling each other at once.
- An `Idempotency-Key` sent again with another body or id, after a refusal, and after a restart.
- A minute of random tickets, corrections, moves, deductions, adjustments and closings, from 12
  callers on two copies of the server, one of which was killed four times. Each accepted line was
  there once, each move was whole, the downloads added up, and no closed week changed.
- 372,000 tickets over three years, where a write took under 50 ms. Eight weeks of 39,980 lines with
  the longest texts, whose balances took under a second, and which downloaded a material at a time.

Three things were seen under load, and none lost anything or gave a wrong figure:
- Moves and corrections that race on the same ticket can deadlock in Postgres. The server tries
  again, so the reply is a second or two late.
- With two copies writing flat out, up to 2 moves in 100 got 503, and had to be sent again.
- README.md's 500 MB is for one change. With four full weeks closing at once, the peak was 1.25 GB.

### For the owner to decide

1. **Should an auditor be able to trust a name?** A manager added an operator "оlga", with a
   Cyrillic о, beside "olga". Their tickets look alike, since a row has a name and no account id. A
   manager can also record as anyone who hasn't changed their first password, and nothing makes them
   change it. Only the log shows who added an account.
2. **Should a load from a closed week change the open week's tolerance?** With 50 kg and 10 per
   mille, an 8,000 kg load was moved from pet to hdpe after both had closed its week. In the next
   week pet took in 10,000 kg, and its tolerance fell from 100 to 50. hdpe took in nothing, and closed
   80 kg short. This bears on NOTES.md's second open question.
3. **Should a late ticket keep its true day?** One that turns up after its week has closed gets
   `week_closed`. It can only be entered under a day on which it wasn't weighed.
4. **Should a ticket that was corrected to 0 kg still hold back a first week?** With a material and
   one ticket both mistyped as 2016, the first week couldn't be put right, even once that ticket was
   0 kg. To keep the material, a manager has to close each of the 522 weeks in between.
5. **Should there be a way out of a full week?** Both cases need 20,000 lines or more.
   - A week with 40,000 lines and 1,000 rejected adjustments, 8,000 kg out, took no correction or
     adjustment and couldn't close. Nor could the material's next week. NOTES.md names this gap.
   - A move into a full week is told to wait until that week has closed. But that week was refused
     as 8,000 kg out, for want of the load. It needs an adjustment, which the message doesn't say.

### What's called proved

Each of these slips was made in a scratch copy, and all 98 claims were still proved:
- `Week.add_ticket` stored a line with another sender, and no reason, label or `corrects`.
- `Week.add_deduction` stored one with another sender and load, and no `corrects`.
- `books.update` asked the library for the earliest open week, in place of the one it was given.

The committed code has none of them. README.md now says that these steps are only tested.
