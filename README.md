# Recycling bale mass balance

This program keeps a recycling plant's books, so that the city's auditors can see that what came in
each week either went out or is still on the floor. It's an HTTP service that stores its data in
Postgres.

Operators record a weigh ticket for each truck and bale. Graders deduct contamination, and propose
adjustments for losses and gains that no scale weighed. A manager decides those, and closes each
material's week once it balances. Auditors can download everything, and change nothing. In whole
kilograms,

    imbalance = inbound - deductions - bales - residue - (closing stock - opening stock)
                - approved losses + approved gains

and a week closes only if that's within its tolerance. NOTES.md has the other rules.

An adjustment takes two people, which means two accounts: a grader's and a manager's. The server
can't tell whether one person holds both, and a manager can add a grader's account.

## Running it

It needs Postgres 14 or later, and about 500 MB of memory to change a week that's at its quota of
lines (NOTES.md). This builds it, and serves it at 127.0.0.1:8080:

    stet build
    export TOLERANCE_KG=50 MANAGER_NAME=meg MANAGER_PASSWORD='pick a long one'
    kit/bin/with-database tmp/main

| Setting | What it is |
|-|-|
| `DATABASE_URL` | The database. Without it, `with-database` starts one for development |
| `TOLERANCE_KG` | The imbalance that any week may close with, however little came in. Required |
| `TOLERANCE_PER_MILLE` | A week's tolerance in thousandths of its inbound less its deductions, if that's more. 0 to 100, and 0 if it's unset or empty |
| `TIME_ZONE` | The plant's, such as Europe/Oslo, which decides when a week ends. UTC by default |
| `MANAGER_NAME`, `MANAGER_PASSWORD` | A manager to add at startup, once for each name |
| `HOST`, `PORT`, `HOSTS` | Where it listens, and the names that it answers to |

Then run this in another shell. The manager meg begins the books for pet with 500 kg in stock, and
the operator olga records a load of 1,000 kg and a bale of 420 kg. meg counts 1,060 kg on the floor,
closes the week, and downloads its balance.

    api() { curl -s -w '\n' -H "Authorization: Bearer $1" "127.0.0.1:8080$2" ${3:+--json "$3"}; }
    login() { curl -s 127.0.0.1:8080/login --json "$1" | sed 's/.*"token":"\([^"]*\)".*/\1/'; }

    meg=$(login '{"name": "meg", "password": "pick a long one"}')
    api $meg /materials '{"name": "pet", "first_week": "2026-12-28", "opening_stock_kg": 500}' >/dev/null
    api $meg /accounts '{"name": "olga", "password": "another long one", "role": "operator"}' >/dev/null

    olga=$(login '{"name": "olga", "password": "another long one"}')
    api $olga /tickets '{"material": "pet", "kind": "inbound", "day": "2026-12-29", "gross_kg": 9000, "tare_kg": 8000}' >/dev/null
    api $olga /tickets '{"material": "pet", "kind": "bale", "grade": "A", "day": "2026-12-30", "gross_kg": 420, "tare_kg": 0}' >/dev/null

    api $meg /weeks/2026-12-28/balances/pet/close '{"closing_stock_kg": 1060}'
    api $meg /weeks/2026-12-28/balances.csv

It prints the closed week and then the download, which have your own time in `closed_at`. The week
is 20 kg short, which is within its tolerance of 50 kg.

    {"material":"pet","week":"2026-12-28","status":"closed","inbound_kg":1000,"deducted_kg":0,"bales_kg":420,"residue_kg":0,"opening_stock_kg":500,"closing_stock_kg":1060,"imbalance_kg":20,"tolerance_kg":50,"closed_by":"meg","closed_at":"2027-01-07T20:46:46.931927Z","loss_kg":0,"gain_kg":0}
    material,week,status,inbound_kg,deducted_kg,bales_kg,residue_kg,opening_stock_kg,closing_stock_kg,imbalance_kg,tolerance_kg,closed_by,closed_at,loss_kg,gain_kg
    pet,2026-12-28,closed,1000,0,420,0,500,1060,20,50,meg,2027-01-07T20:46:46.931927Z,0,0

## Routes

Bodies are JSON, and a field with `?` is optional. A week is named by its Monday. A write to the
books that's sent again within a day, with the same `Idempotency-Key` header, is saved once.

| Route | Who | Body or query |
|-|-|-|
| `POST /login` | Anyone | `name`, `password`. The reply has a bearer `token` |
| `POST /logout` | Any role | |
| `POST /password` | Any role | `old_password`, `new_password` |
| `GET /accounts` | Manager, auditor | |
| `POST /accounts` | Manager | `name`, `password`, `role` (`operator`, `grader`, `manager` or `auditor`) |
| `POST /accounts/:id/disable`, `/enable` | Manager | |
| `GET /materials` | Any role | |
| `POST /materials` | Manager | `name`, `first_week`, `opening_stock_kg` |
| `PUT /materials/:name` | Manager | `first_week`, `opening_stock_kg`, `reason?` |
| `GET /materials/:name/openings` | Any role | Shows every opening, oldest first, with who recorded it, when and why |
| `POST /tickets` | Operator | `material`, `kind` (`inbound`, `bale` or `residue`), `gross_kg`, `tare_kg`, a bale's `grade`, `day?`, `label?` (a plate or a tag) |
| `POST /tickets/:id/corrections` | Operator | The right `gross_kg` and `tare_kg`, `reason`, `label?`, `grade?` |
| `POST /tickets/:id/move` | Operator | The right `material`, `reason`. The reply has the ticket's new `id`, to use from then on |
| `POST /tickets/:id/deductions` | Grader | `kg`, `reason` |
| `POST /deductions/:id/corrections` | Grader | The right `kg`, `reason` |
| `POST /adjustments` | Grader | `material`, `week`, `kind` (`loss` or `gain`), `kg`, `reason` |
| `POST /adjustments/:id/approve` | Manager | No body, or `{}`. There's no partial approval, so any other body gets 400 |
| `POST /adjustments/:id/reject` | Manager | `reason` |
| `GET /tickets/:id` | Any role | Shows the original, with its corrections and deductions, and if it was moved, the ticket that it's `continued_by` |
| `GET /weeks/:monday/tickets`, `/deductions`, `/adjustments` | Any role | `material?`, `limit?`, `after?` (the last page's `next`) |
| `GET /weeks/:monday/tickets.csv`, `/deductions.csv`, `/adjustments.csv` | Any role | `material?` |
| `GET /weeks/:monday/balances`, `/balances.csv` | Any role | `material?` |
| `POST /weeks/:monday/balances/:name/close` | Manager | `closing_stock_kg`, as counted on the floor |

A report without `material`, or with an empty one, has every material. A name that no material has
gets 404, and one that isn't well formed gets 400. So does a query that has any parameter which isn't
listed for its report, and the reply's `field` says which.

Only a week's reports check their query, and the other routes ignore theirs. So
`POST /adjustments/1/approve?kg=100` approves the whole adjustment. Signing out, disabling and
enabling ignore a body.

To check a balance against a download, add up `counted_kg`. That's an original's own weight, and a
correction's difference from the weight that it replaces. For `loss_kg` and `gain_kg`, add up the
`kg` of the adjustments of that `kind` whose `status` is `approved`.

A move is a row in each material's tickets, and both have its `reason` and who made it. Here olga
moved ticket 1 from pet to hdpe:

| `id` | `material` | `net_kg` | `counted_kg` | `corrects` | `reason` | `recorded_by` | `moved_to` | `moved_from` | `continues` |
|-|-|-|-|-|-|-|-|-|-|
| 1 | pet | 8000 | 8000 | | | otto | | | |
| 2 | hdpe | 8000 | 8000 | | wrong button | olga | | pet | 1 |
| 3 | pet | 0 | -8000 | 1 | wrong button | olga | hdpe | | |

The row with `moved_to` takes the weight out, by correcting the ticket to 0 kg. The row with
`moved_from` brings it in as a new ticket, whose `continues` has the same id as the other's
`corrects`. Either may come first. If a material had closed the ticket's week, its row is in its
earliest week that was still open, so the two may be in different weeks. `GET /tickets/1` shows both.

## Upgrading

A new build upgrades the database as it starts, and changes no stored figure. First stop any build
from before adjustments, since it would show a closed week's imbalance without them. It won't start
again on the upgraded database.

Most of the database's rules don't look at rows that were stored before the rule was added, so an
old database may have some of these:
- A material from before openings were kept begins with one that has its stored figures, and no
  reason, recorder or time.
- A ticket or a deduction whose lines don't add up to its last figure keeps them, and can't be
  corrected or moved by a request. Another program can put it right, with a correction whose
  `replaced_kg` is the sum of its `counted_kg`.
- A time that the server can't show gives its reports 500. If it's a pending adjustment's, only
  another program can decide that adjustment.
- Ids that another program chose are kept. New ids follow them, unless they have over 15 digits.

## Writing to the database from another program

Another program, such as an importer, may write to the tables while the server runs, at any
isolation level. The database refuses a write that breaks one of these rules:
- Leave each row's `id` to the database, and read it with `returning id`.
- Never edit or delete a ticket, a deduction, an opening or a closing, and add no line to a closed
  week or to one before its material's first.
- When you add a material or change its figures, add that opening in the same transaction.
- Keep a ticket's tare within its gross, give only a bale a grade, and put it in the week of its day.
- Take a deduction from an original inbound ticket, in that load's material and no earlier week.
  Keep a load's deductions within its net weight.
- Have a correction name the original, in no earlier week, and put the last figure in `replaced_kg`.
  If two corrections race, one follows the other or is refused.
- Add both rows of a move in one transaction, as they're shown above, and add nothing to the old
  ticket afterwards.
- Add an adjustment as pending, in an open week, and never delete it. Its only change is one
  decision, by another account than the one that proposed it.
- Close weeks in order, each from the last one's stock. A closing needs the true totals of its week,
  no pending adjustment, and an imbalance within the tolerance that it records.
- Keep weights and stocks within the limits in NOTES.md, and dates within the years 1973 to 9998. A
  time has to be finite, and no later than April 20237, which is as far as the server can show.

The database doesn't know the plant's tolerance or its date, and doesn't look at anyone's role. Nor
does it stop its own owner from dropping a table or a rule, or from setting a sequence back.

## What is proved, and what is only tested

`stet prove --thorough` checks the proofs, and `stet test --thorough --scripts` runs the tests.

These rules are proved of the server's own code:
- No ticket is stored whose tare exceeds its gross. A ticket counts its gross minus its tare, less
  whatever it replaces.
- A week closes only if its imbalance is within the tolerance that the settings give it. Whatever
  they are, that imbalance is at most `TOLERANCE_KG` or a tenth of the inbound weight after
  deductions, whichever is larger.
- Only a material's earliest open week closes, once its Sunday is over and no adjustment is pending.
- A closed week never changes, and no ticket, deduction, proposal or decision is edited or removed.
- An adjustment counts only once it's approved, and then once, in its own week.
- Only an operator adds or moves a ticket, only a grader deducts or proposes, and only a manager
  decides, closes a week, adds or changes a material, or adds, disables or enables an account.
- A new ticket, deduction or correction has the weights that were sent, and is given to the week
  that NOTES.md names. A move that succeeds makes two lines, which neither gain nor lose a kilogram.

The proofs take some things as given, so those are only tested. They are reading the settings and
the date, signing people in, what each query finds, and that the right week is locked, loaded and
saved with each line's details. The proofs limit what may be saved, and don't promise that a valid
request succeeds.

The database checks the rules for other programs on the server's writes too. It's the database, and
not a proof, that keeps a load's deductions within its weight, and saves a move whole or not at all.

Everything else is only tested. The replies, lists and downloads are compared with a plain model of
the books. Other tests cover each role's access to each route, retries, faults, upgrades, and
requests that race each other or another program. Scripts run the built server on a week that's at
its quota, and restore its backups.
