# Recycling bale mass balance

An HTTP service on Postgres that keeps a sorting plant's books. Operators record weigh tickets,
graders deduct contamination and propose losses and gains, and a manager decides those and closes
each material's week once it balances. Auditors download it all. In whole kilograms,

    imbalance = inbound - deductions - bales - residue - (closing stock - opening stock)
                - approved losses + approved gains

and a week closes only if that's within its tolerance. NOTES.md has the other rules.

An adjustment takes two people, which means two accounts: a grader's and a manager's. The server
can't tell whether one person holds both, and a manager can add a grader's account.

## Running it

It needs Postgres 14 or later, and about 500 MB to change a week that's at its quota of lines
(NOTES.md). This builds it, and serves it at 127.0.0.1:8080:

    stet build
    export TOLERANCE_KG=50 MANAGER_NAME=meg MANAGER_PASSWORD='pick a long one'
    kit/bin/with-database tmp/main

| Setting | What it is |
|-|-|
| `DATABASE_URL` | The database. Without it, `with-database` starts one for development |
| `TOLERANCE_KG` | The imbalance that any week may close with, however little came in. Required |
| `TOLERANCE_PER_MILLE` | A week's tolerance in thousandths of its inbound less its deductions, if that's more. 0 to 100, and 0 if it's unset or empty |
| `TIME_ZONE` | The plant's, such as Europe/Oslo, which decides when a week ends. UTC by default |
| `MANAGER_NAME`, `MANAGER_PASSWORD` | A manager to add at startup, once for each name |
| `HOST`, `PORT`, `HOSTS` | Where it listens, and the names that it answers to |

Then, in another shell:

    api() { curl -s -w '\n' -H "Authorization: Bearer $1" "127.0.0.1:8080$2" ${3:+--json "$3"}; }
    login() { curl -s 127.0.0.1:8080/login --json "$1" | sed 's/.*"token":"\([^"]*\)".*/\1/'; }

    meg=$(login '{"name": "meg", "password": "pick a long one"}')
    api $meg /materials '{"name": "pet", "first_week": "2026-12-28", "opening_stock_kg": 500}'
    api $meg /accounts '{"name": "olga", "password": "another long one", "role": "operator"}'

    olga=$(login '{"name": "olga", "password": "another long one"}')
    api $olga /tickets '{"material": "pet", "kind": "inbound", "day": "2026-12-29", "gross_kg": 9000, "tare_kg": 8000}'
    api $olga /tickets '{"material": "pet", "kind": "bale", "grade": "A", "day": "2026-12-30", "gross_kg": 420, "tare_kg": 0}'

    api $meg /weeks/2026-12-28/balances/pet/close '{"closing_stock_kg": 1060}'
    api $meg /weeks/2026-12-28/balances.csv

## Routes

Bodies are JSON, and a field with `?` is optional. A week is named by its Monday. A write to the
books that's sent again within a day, with the same `Idempotency-Key` header, is saved once.

| Route | Who | Body or query |
|-|-|-|
| `POST /login` | Anyone | `name`, `password`. The reply has a bearer `token` |
| `POST /logout` | Any role | |
| `POST /password` | Any role | `old_password`, `new_password` |
| `GET /accounts` | Manager, auditor | |
| `POST /accounts` | Manager | `name`, `password`, `role` (`operator`, `grader`, `manager` or `auditor`) |
| `POST /accounts/:id/disable`, `/enable` | Manager | |
| `GET /materials` | Any role | |
| `POST /materials` | Manager | `name`, `first_week`, `opening_stock_kg` |
| `PUT /materials/:name` | Manager | `first_week`, `opening_stock_kg`, `reason?` |
| `GET /materials/:name/openings` | Any role | Shows every opening, oldest first, with who recorded it, when and why |
| `POST /tickets` | Operator | `material`, `kind` (`inbound`, `bale` or `residue`), `gross_kg`, `tare_kg`, a bale's `grade`, `day?`, `label?` (a plate or a tag) |
| `POST /tickets/:id/corrections` | Operator | The right `gross_kg` and `tare_kg`, `reason`, `label?`, `grade?` |
| `POST /tickets/:id/move` | Operator | The right `material`, `reason`. The reply has the ticket's new `id`, to use from then on |
| `POST /tickets/:id/deductions` | Grader | `kg`, `reason` |
| `POST /deductions/:id/corrections` | Grader | The right `kg`, `reason` |
| `POST /adjustments` | Grader | `material`, `week`, `kind` (`loss` or `gain`), `kg`, `reason` |
| `POST /adjustments/:id/approve` | Manager | No body, or `{}`. There's no partial approval, so any other body gets 400 |
| `POST /adjustments/:id/reject` | Manager | `reason` |
| `GET /tickets/:id` | Any role | Shows the original, with its corrections and deductions, and if it was moved, the ticket that it's `continued_by` |
| `GET /weeks/:monday/tickets`, `/deductions`, `/adjustments` | Any role | `material?`, `limit?`, `after?` (the last page's `next`) |
| `GET /weeks/:monday/tickets.csv`, `/deductions.csv`, `/adjustments.csv` | Any role | `material?` |
| `GET /weeks/:monday/balances`, `/balances.csv` | Any role | `material?` |
| `POST /weeks/:monday/balances/:name/close` | Manager | `closing_stock_kg`, as counted on the floor |

A report without `material`, or with an empty one, has every material. A name that no material has
gets 404, and one that isn't well formed gets 400. So does a query that has any parameter which isn't
listed for its report, and the reply's `field` says which.

Only a week's reports check their query, and the other routes ignore theirs. So
`POST /adjustments/1/approve?kg=100` approves the whole adjustment. Signing out, disabling and
enabling ignore a body.

To check a balance against a download, add up `counted_kg`. That's an original's own weight, and a
correction's difference from the weight that it replaces. For `loss_kg` and `gain_kg`, add up the
`kg` of the adjustments of that `kind` whose `status` is `approved`.

A move is a row in each material's tickets, and both have its `reason` and who made it. Here olga
moved ticket 1 from pet to hdpe:

| `id` | `material` | `net_kg` | `counted_kg` | `corrects` | `reason` | `recorded_by` | `moved_to` | `moved_from` | `continues` |
|-|-|-|-|-|-|-|-|-|-|
| 1 | pet | 8000 | 8000 | | | otto | | | |
| 2 | hdpe | 8000 | 8000 | | wrong button | olga | | pet | 1 |
| 3 | pet | 0 | -8000 | 1 | wrong button | olga | hdpe | | |

The row with `moved_to` takes the weight out, by correcting the ticket to 0 kg. The row with
`moved_from` brings it in as a new ticket, whose `continues` has the same id as the other's
`corrects`. Either may come first. If a material had closed the ticket's week, its row is in its
earliest week that was still open, so the two may be in different weeks. `GET /tickets/1` shows both.

## Upgrading

A new build upgrades the database as it starts, and changes no stored figure. First stop any build
from before adjustments, since it would show a closed week's imbalance without them. It won't start
again on the upgraded database.

Most of the database's rules don't look at rows that were stored before the rule was added, so an
old database may have some of these:
- A material from before openings were kept begins with one that has its stored figures, and no
  reason, recorder or time.
- A ticket or a deduction whose lines don't add up to its last figure keeps them, and can't be
  corrected or moved by a request. Another program can put it right, with a correction whose
  `replaced_kg` is the sum of its `counted_kg`.
- A time that the server can't show gives its reports 500. If it's a pending adjustment's, only
  another program can decide that adjustment.
- Ids that another program chose are kept. New ids follow them, unless they have over 15 digits.

## Writing to the database from another program

Another program, such as an importer, may write to the tables while the server runs, at any
isolation level. The database refuses a write that breaks one of these rules:
- Leave each row's `id` to the database, and read it with `returning id`.
- Never edit or delete a ticket, a deduction, an opening or a closing, and add no line to a closed
  week or to one before its material's first.
- When you add a material or change its figures, add that opening in the same transaction.
- Keep a ticket's tare within its gross, give only a bale a grade, and put it in the week of its day.
- Take a deduction from an original inbound ticket, in that load's material and no earlier week.
  Keep a load's deductions within its net weight.
- Have a correction name the original, in no earlier week, and put the last figure in `replaced_kg`.
  If two corrections race, one follows the other or is refused.
- Add both rows of a move in one transaction, as they're shown above, and add nothing to the old
  ticket afterwards.
- Add an adjustment as pending, in an open week, and never delete it. Its only change is one
  decision, by another account than the one that proposed it.
- Close weeks in order, each from the last one's stock. A closing needs the true totals of its week,
  no pending adjustment, and an imbalance within the tolerance that it records.
- Keep weights and stocks within the limits in NOTES.md, and dates within the years 1973 to 9998. A
  time has to be finite, and no later than April 20237, which is as far as the server can show.

The database doesn't know the plant's tolerance or its date, and doesn't look at anyone's role. Nor
does it stop its own owner from dropping a table or a rule, or from setting a sequence back.

## How the rules are checked

**Proved, of every route:**
- No ticket is stored whose tare exceeds its gross. A ticket that's added to a week counts its gross
  minus its tare, less whatever it replaces.
- A week closes only if its imbalance, as defined at the top, is within the tolerance that the
  settings give it. That tolerance is recorded with the week.
- Whatever the settings, a week closes with an imbalance of no more than `TOLERANCE_KG` or a tenth
  of its inbound weight after deductions, whichever is larger.
- Only a material's earliest open week closes, only once its Sunday is over, only with no adjustment
  pending, and only from the stock that it opened with. A week that meets all of these isn't refused
  for any of them.
- A closed week never changes, and no ticket, deduction, proposal or decision is edited or removed.
- An adjustment begins as pending. It counts only once it's approved, and then once, toward its own
  week's losses or gains.
- Every route that writes is marked as staff only, which means every role but auditor. The
  exceptions are signing in, signing out and changing one's own password. No route that reads has
  that mark.
- A request changes the books, or adds, disables or enables an account, only once its caller has
  been found to have a role other than auditor. For materials and accounts that's a manager.

**Proved, of the nine routes that may change a week:**
- Only an operator adds or moves a ticket, only a grader adds a deduction or proposes an adjustment,
  and only a manager decides an adjustment or closes a week.
- Each uses the weights, the decision or the stock count that was sent, and its sender's name.
- A request for a ticket, a deduction, a correction or an adjustment adds one at most.
- A proposal goes in the material and week that it names, which has begun. A decision changes only
  the adjustment that it names. No quota keeps a pending one from being decided.
- A newly weighed ticket goes in its material's books, in the week of its day, which isn't in the
  future.
- A correction names the original and replaces its latest weight. A deduction is from an inbound
  load. Both go in the books of their ticket's material, in the ticket's week, or if that has closed,
  the earliest open one.
- A move that succeeds makes exactly two lines, each with its sender and its reason. One takes the
  ticket's latest net weight out of its material, and goes in the week that a correction would. The
  other adds the same weight to the new material, with the same kind, day, label and grade. It goes
  in the week of that day, or if the new material has closed that, its earliest open one.
- A ticket that's found to have been moved gets no correction, deduction or second move.

For a ticket, deduction, correction or move, those rules are proved of the line that the route
makes, and its week is proved to count its kilograms correctly. That the line's other details are
stored unchanged, such as its sender, day, reason and original, is only tested. That a failed move
saves neither line rests on its transaction, and on the database's rule above.

**Proved, of the two routes that add or change a material:** each one that succeeds records exactly
one opening, with the figures that it stored, its sender and any reason that was sent. The statement
that saves it, and the list that shows it, are only tested.

**Where the proofs stop.** They take these as given, so these are only tested:
- Reading the settings, and working out the plant's date from the clock.
- What each query finds: a material, its earliest open week and that week's opening stock, a line's
  original and latest version, whether it has been moved, and an adjustment's week. The database
  checks most of what depends on those, as above.
- That the libraries sign in the right person, and keep an auditor from a route that's staff only.
- That the week which is locked, loaded and saved is the one that the route chose.

The proofs limit what may be saved, and don't promise that a valid request succeeds. They don't
cover other programs that write to the database.

**Only tested,** besides the above:
- That valid requests are accepted, and what the replies and downloads show. A plain model of two
  materials is compared with every balance, list, download, ticket's history and list of openings,
  under tolerances that change as it runs.
- That each of a week's reports has just the material that's asked for, and refuses any other name.
- That each of them refuses a query parameter that it doesn't use.
- That a material from before openings were kept begins with one.
- That a week which closed before there were adjustments keeps its figures.
- That a refused move says what to do instead, and that one which meets a fault or a full week leaves
  no half behind.
- That an approval with anything in its body is refused, and counts for nothing.
- That an adjustment can be decided after its grader is disabled, and the order of refusals.
- That an auditor gets an answer from every route that reads, and who may list the accounts.
- That a week ends at the plant's midnight, in six time zones, including when the clocks change.
- Requests that race or are sent again. Twenty-eight pairs, three with another program's write and
  seven with a move, are each tried at 121 offsets or more, half a database round trip apart. Races
  of more callers get about ten orders.
- That a load or a deduction counts its last figure when four writers correct it at drawn times,
  each a request or another program, at read committed or serializable.
- That the reply to a new line is that line, whatever ids another program tries or once imported.
- That a database with a wrong figure, an imported id or a time that can't be shown still upgrades,
  and keeps its figures.
- That no route saves a write whose caller is disabled or signs out while it's being sent.
- That no password is stored, logged or sent back, and that no reply shows a password's hash.
- That each line of a full week can be corrected.
- A week of 40,000 lines and 1,000 adjustments, and closings that race three adjustments, through
  the built server.
- Eight callers changing one opening at once, and a list of 100,000, through the built server.
- Eight callers moving loads in opposite directions, and a move that fills both of its weeks, through
  the built server.
- That a backup of all that restores by `pg_restore`, with the same downloads of the full week.
