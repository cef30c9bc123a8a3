// Losses and gains that no scale weighed. A grader proposes each, and a manager decides it.
import error
import json { Json }
import server/db { Tx }
import server/http { Created }
import server/verbs { Verbs }
import ./access { Grader, Manager }
import ./books
import ./calendar { Monday }
import ./lines { AdjustmentLine, StoredAdjustment }
import ./materials
import ./plant
import ./week { AdjustedKg, Direction, Proposal, Reason, Verdict }

pub fn add_routes(edit router: http.Router<Text>) {
  router.change("POST /adjustments", propose)
  router.change("POST /adjustments/:id/approve", approve)
  router.change("POST /adjustments/:id/reject", reject)
}

data NewAdjustment is Json {
  material: materials.Name,
  week: Monday,
  kind: Direction,
  kg: AdjustedKg,
  reason: Reason,
}

fn propose(grader: Grader, edit tx: Tx, new: NewAdjustment) -> Created<AdjustmentLine> {
  claim books.update.calls.size <= 1

  // It goes in the week that was asked for, which has begun.
  claim before books.update(_, found, monday, _) {
    materials.find(_, new.material) returned found
      and monday == new.week
      and any plant.today returned today { calendar.days_from(monday, today) >= 0 }
  }

  claim before week.Week.propose(_, added) {
    (added.kind, added.kg, added.reason) == (new.kind, new.kg, new.reason)
      and added.recorded_by == grader.id
  }

  if new.week > plant.today() {
    fail error.new(422, "that week hasn't begun", code: "future_week")
  }

  proposal = Proposal { kind: new.kind, kg: new.kg, reason: new.reason, recorded_by: grader.id }
  material = materials.find(edit tx, new.material)
  books.update(edit tx, material, new.week, (stored, _) => stored.propose(proposal))
  Created(lines.just_added<StoredAdjustment>(edit tx).line())
}

// An approval is of the whole adjustment, so its body has no fields, and may be left out.
data Approval is Json {}

fn approve(
  manager: Manager,
  edit tx: Tx,
  id: Int,
  body: http.Body,
  approval: http.Later<Approval>,
) -> AdjustmentLine {
  claim books.update.calls.size <= 1
  claim before decide(by, _, named, verdict) {
    by.id == manager.id and named == id and verdict is :approve
  }

  if not body.bytes.is_empty() { _ = approval.read() }
  decide(manager, edit tx, id, :approve)
}

data Rejection is Json { reason: Reason }

fn reject(manager: Manager, edit tx: Tx, id: Int, rejection: Rejection) -> AdjustmentLine {
  claim books.update.calls.size <= 1
  claim before decide(by, _, named, verdict) {
    by.id == manager.id and named == id and verdict == :reject(rejection.reason)
  }

  decide(manager, edit tx, id, :reject(rejection.reason))
}

fn decide(manager: Manager, edit tx: Tx, id: Int, verdict: Verdict) -> AdjustmentLine {
  // It decides the adjustment that was named, in that one's own week.
  claim before books.update(_, material, monday, _) {
    any lines.find_adjustment(_, named) returned found {
      named == id and materials.find(_, found.material) returned material and monday == found.week
    }
  }

  claim before week.Week.decide(_, named, given, decided_by, _) {
    named == id and given == verdict and decided_by == manager.id
  }

  proposed = lines.find_adjustment(edit tx, id)
  material = materials.find(edit tx, proposed.material)
  now = Clock.now()
  books.update(edit tx, material, proposed.week, (stored, _) => {
    stored.decide(id, verdict, manager.id, now)
  })

  lines.find_adjustment(edit tx, id).line()
}
