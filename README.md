# Recycling bale mass balance

An HTTP service on Postgres that keeps a sorting plant's books. Operators record weigh tickets,
graders deduct contamination, and a manager closes each material's week once it balances. Auditors
download it all. In whole kilograms,

    imbalance = inbound - deductions - bales - residue - (closing stock - opening stock)

and a week closes only if that's within the plant's tolerance. NOTES.md has the open questions.

## Running it

It needs Postgres 14 or later. This builds it, and serves it at 127.0.0.1:8080:

    stet build
    export TOLERANCE_KG=50 MANAGER_NAME=meg MANAGER_PASSWORD='pick a long one'
    kit/bin/with-database tmp/main

| Setting | What it is |
|-|-|
| `DATABASE_URL` | The database. Without it, `with-database` starts one for development |
| `TOLERANCE_KG` | The largest imbalance that a week may close with. Required |
| `TIME_ZONE` | The plant's, such as Europe/Oslo, which decides when a week ends. UTC by default |
| `MANAGER_NAME`, `MANAGER_PASSWORD` | A manager to add at startup, once for each name |
| `HOST`, `PORT`, `HOSTS` | Where it listens, and the names that it answers to |

Then, in another shell:

    api() { curl -s -w '\n' -H "Authorization: Bearer $1" "127.0.0.1:8080$2" ${3:+--json "$3"}; }
    login() { curl -s 127.0.0.1:8080/login --json "$1" | sed 's/.*"token":"\([^"]*\)".*/\1/'; }

    meg=$(login '{"name": "meg", "password": "pick a long one"}')
    api $meg /materials '{"name": "pet", "first_week": "2026-12-28", "opening_stock_kg": 500}'
    api $meg /accounts '{"name": "olga", "password": "another long one", "role": "operator"}'

    olga=$(login '{"name": "olga", "password": "another long one"}')
    api $olga /tickets '{"material": "pet", "kind": "inbound", "day": "2026-12-29", "gross_kg": 9000, "tare_kg": 8000}'
    api $olga /tickets '{"material": "pet", "kind": "bale", "grade": "A", "day": "2026-12-30", "gross_kg": 420, "tare_kg": 0}'

    api $meg /weeks/2026-12-28/balances/pet/close '{"closing_stock_kg": 1060}'
    api $meg /weeks/2026-12-28/balances.csv

## Routes

Bodies are JSON, and a field with `?` is optional. A week is named by its Monday. A write to the
books that's sent again with the same `Idempotency-Key` header is saved once.

| Route | Who | Body or query |
|-|-|-|
| `POST /login` | Anyone | `name`, `password`. The reply has a bearer `token` |
| `POST /logout` | Any role | |
| `POST /password` | Any role | `old_password`, `new_password` |
| `GET /accounts` | Manager, auditor | |
| `POST /accounts` | Manager | `name`, `password`, `role` (`operator`, `grader`, `manager` or `auditor`) |
| `POST /accounts/:id/disable`, `/enable` | Manager | |
| `GET /materials` | Any role | |
| `POST /materials` | Manager | `name`, `first_week`, `opening_stock_kg` |
| `PUT /materials/:name` | Manager | `first_week`, `opening_stock_kg` |
| `POST /tickets` | Operator | `material`, `kind` (`inbound`, `bale` or `residue`), `gross_kg`, `tare_kg`, a bale's `grade`, `day?`, `label?` (a plate or a tag) |
| `POST /tickets/:id/corrections` | Operator | The right `gross_kg` and `tare_kg`, `reason`, `label?`, `grade?` |
| `POST /tickets/:id/deductions` | Grader | `kg`, `reason` |
| `POST /deductions/:id/corrections` | Grader | The right `kg`, `reason` |
| `GET /tickets/:id` | Any role | Shows the original, with its corrections and deductions |
| `GET /weeks/:monday/tickets`, `/deductions` | Any role | `material?`, `limit?`, `after?` (the last page's `next`) |
| `GET /weeks/:monday/tickets.csv`, `/deductions.csv` | Any role | `material?` |
| `GET /weeks/:monday/balances`, `/balances.csv` | Any role | |
| `POST /weeks/:monday/balances/:name/close` | Manager | `closing_stock_kg`, as counted on the floor |

To check a balance against a download, add up `counted_kg`. That's an original's own weight, and a
correction's difference from the weight that it replaces.

## How the rules are checked

**Proved:**
- No route stores a ticket whose tare exceeds its gross. A ticket that's added to a week counts its
  gross minus its tare, less whatever it replaces.
- No route closes a week unless its imbalance, worked out from the scale's readings, is within the
  tolerance that's recorded with it. A week that is within it isn't refused for its imbalance.
- No route changes a closed week, or edits or removes a ticket or a deduction.

It's also proved that every route that writes requires staff, apart from signing in, signing out and
changing one's own password. That an auditor isn't staff is only tested.

**Checked by the database at each commit:** a load's deductions stay within its net weight, a
correction replaces exactly what had been counted, and weeks close in order, each opening with the
last one's stock. It also refuses another program's edit of a line, or addition to a closed week.

**Only tested:** that a route passes on the right weights, stock and tolerance, which week a line
goes in, that a week can't close before it's over, what each role may do, what the replies and
downloads show, and requests that race or are sent again. The tests compare the server with a plain
model, and run a week of 20,000 lines.
