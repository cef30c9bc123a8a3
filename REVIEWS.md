# Reviews

## 2027-01-07, at 218a772: no bug found

### What was tried, on the built server

- Odd text, weights, dates, ids and queries, README.md's example, a plant a day ahead of UTC, and a
  database with its own date style and time zone.
- Every route of the books and accounts as a stranger, each write to them in each role, and two
  managers disabling each other at once.
- An `Idempotency-Key` sent again with another body or id, after a refusal, and after a restart.
- A minute of random tickets, corrections, moves, deductions, adjustments and closings, from 12
  callers on two copies of the server, one of which was killed four times. Each accepted line was
  there once, each move was whole, the downloads added up, and no closed week changed.
- 372,000 tickets over three years, where a write took under 50 ms. Eight weeks of 39,980 lines with
  the longest texts, whose balances took under a second, and which downloaded a material at a time.

Three things were seen under load, and none lost anything or gave a wrong figure:
- Moves and corrections that race on the same ticket can deadlock in Postgres. The server tries
  again, so the reply is a second or two late.
- With two copies writing flat out, up to 2 moves in 100 got 503, and had to be sent again.
- README.md's 500 MB is for one change. With four full weeks closing at once, the peak was 1.25 GB.

### For the owner to decide

1. **Should an auditor be able to trust a name?** A manager added an operator "оlga", with a
   Cyrillic о, beside "olga". Their tickets look alike, since a row has a name and no account id. A
   manager can also record as anyone who hasn't changed their first password, and nothing makes them
   change it. Only the log shows who added an account.
2. **Should a load from a closed week change the open week's tolerance?** With 50 kg and 10 per
   mille, an 8,000 kg load was moved from pet to hdpe after both had closed its week. In the next
   week pet took in 10,000 kg, and its tolerance fell from 100 to 50. hdpe took in nothing, and closed
   80 kg short. This bears on NOTES.md's second open question.
3. **Should a late ticket keep its true day?** One that turns up after its week has closed gets
   `week_closed`. It can only be entered under a day on which it wasn't weighed.
4. **Should a ticket that was corrected to 0 kg still hold back a first week?** With a material and
   one ticket both mistyped as 2016, the first week couldn't be put right, even once that ticket was
   0 kg. To keep the material, a manager has to close each of the 522 weeks in between.
5. **Should there be a way out of a full week?** Both cases need 20,000 lines or more.
   - A week with 40,000 lines and 1,000 rejected adjustments, 8,000 kg out, took no correction or
     adjustment and couldn't close. Nor could the material's next week. NOTES.md names this gap.
   - A move into a full week is told to wait until that week has closed. But that week was refused
     as 8,000 kg out, for want of the load. It needs an adjustment, which the message doesn't say.

### What's called proved

Each of these slips was made in a scratch copy, and all 98 claims were still proved:
- `Week.add_ticket` stored a line with another sender, and no reason, label or `corrects`.
- `Week.add_deduction` stored one with another sender and load, and no `corrects`.
- `books.update` asked the library for the earliest open week, in place of the one it was given.

The committed code has none of them. README.md now says that these steps are only tested.

## 2027-01-07, at 3fa6fdb: three bugs, each when another program writes to the database

README.md says that the database's rules hold "whichever program writes", and none of these turns a
rule off. No bug was found that requests alone can cause.

Each example starts on a fresh server, with `TOLERANCE_KG=50` and `TOLERANCE_PER_MILLE=10`. pet
begins in 2026-12-14 with 0 kg, and olga has recorded ticket 1: inbound on 2026-12-15, with gross
8,000 and tare 0. The SQL is sent by psql, at its default isolation level, read committed.

### Bug 1: two corrections at once both replace the same weight

1. Another program corrects the load to 7,000 kg, and doesn't commit yet:

       begin;
       insert into ticket (material, week, kind, day, gross_kg, tare_kg, corrects, replaced_kg, reason, recorded_by)
       select material, week, kind, day, 7000, 0, id, 8000, 'scale', recorded_by from ticket where id = 1;

2. olga sends `POST /tickets/1/corrections` with gross 7,500 and tare 0, and gets 201.
3. The other program commits.

**Right:** the commit is refused, and pet's `inbound_kg` is 7500. README.md says that "a correction
replaces exactly what had been counted", and NOTES.md's rule 4 that no kilogram is counted twice.

**Seen:** the commit succeeds with no warning, and `inbound_kg` is **6500**, which nobody weighed.
`counted_kg` is 8000, -1000 and -500, while the ticket's last line says 7,500 kg.
- The week won't close at a true stock of 7,500 kg, and does close at 6,500, with an imbalance of 0.
- The ticket can't be put right. Another correction gets 500, and a move gets 409 "the load's
  deductions would come to more than its net weight", though it has none.
- Deductions do the same. One of 300 kg that was withdrawn by both at once left `deducted_kg` at
  **-300**, and its next correction got 500.

At repeatable read or serializable, the other program's commit is refused, as it should be.

### Bug 2: after an import with its own ids, an operator is handed someone else's ticket

1. Another program adds a 5,000 kg load under its own ticket number:

       insert into ticket (id, material, week, kind, day, gross_kg, tare_kg, replaced_kg, recorded_by)
       select 1001, material, week, kind, day, 5000, 0, 0, recorded_by from ticket where id = 1;

2. olga sends `POST /tickets`, for an inbound pet load on 2026-12-15 with gross 6,000 and tare 0.
3. She corrects it to 5,900 kg, by the id in the reply.

**Right:** either the import is refused, or the reply is the ticket that she recorded. `inbound_kg`
then ends at 18900 with the import.

**Seen:** her load is stored as ticket 2, but the 201 has **`id` 1001 and `net_kg` 5000**. So her
correction changes the imported load, and `inbound_kg` ends at **19900**. Its reply is ticket 1001's
original again.

### Bug 3: the database takes a time that the server can't read, and the week's downloads stop

Another program gives a time in milliseconds where seconds are meant, which is the year 58925:

    insert into ticket (material, week, kind, day, gross_kg, tare_kg, replaced_kg, recorded_by, recorded_at)
    select material, week, kind, day, 10, 0, 0, recorded_by, to_timestamp(1797336000000) from ticket where id = 1;

**Right:** it's refused. README.md says that "weights, stocks and dates are within the limits that
the server can read".

**Seen:** it's saved. `GET /weeks/2026-12-14/tickets` and `/tickets.csv` then get **500**, for pet
and for all materials together, and the rules forbid editing or deleting the row. `'infinity'` does
the same. A pending adjustment with such a time got 500 from `/reject` and `/adjustments.csv`, and
its week got `adjustment_pending` on closing.

### What else was tried, on the built server

- Upgrades from three earlier builds (0224753, 27b1d27 and cf9b532) with a closed week, while the
  old build kept serving, and then `pg_dump` and `pg_restore`. No figure changed, and an
  `Idempotency-Key` from before the upgrade was still honored.
- A minute of writes while the database's connections were cut 1,399 times, often at a commit. Each
  write was sent again under its key and saved once, and no download was short or had half a move.
  A cut gave 503, or twice 500.
- Eight other pairs of a request and another program's write, in three orders and at three isolation
  levels. Each refused one of the two, or put them in a sound order.
- Five years of 20 materials, with a million tickets and 360,000 deductions, where a write took under
  50 ms. One ticket with 39,000 corrections, 40 materials of 19,000 lines in one week, and 1,000
  materials, where the slowest request took under 2 s. Eight scales on a week of 15,000 lines.
- Unknown and repeated fields and parameters, materials and labels that look like numbers or
  formulas, paging, a token after its account is enabled again, and an operator's or an auditor's
  name as `MANAGER_NAME`.

### For the owner to decide

1. **Should a misspelled filter be refused?** `tickets.csv?materal=hdpe` and `?Material=hdpe` get 200
   with every material's rows. An auditor who adds up `counted_kg` gets the whole plant's total. An
   unknown field in a body gets 400. This bears on NOTES.md's rule 10.
2. **Should an approval refuse a body?** A manager sent `{"kg": 100, "reason": "only 100"}` to approve
   part of a 500 kg loss. The body was ignored, and all 500 kg were approved, which is final.
