// Losses and gains that no scale weighed. A grader proposes each, and a manager decides it.
import error
import json { Json }
import maps
import server/db { Tx }
import server/http { Created }
import server/verbs { Verbs }
import ./access { Grader }
import ./books
import ./calendar { Monday }
import ./lines { AdjustmentLine }
import ./materials
import ./plant
import ./week { AdjustedKg, Direction, Proposal, Reason }

pub fn add_routes(edit router: http.Router<Text>) { router.change("POST /adjustments", propose) }

data NewAdjustment is Json {
  material: materials.Name,
  week: Monday,
  kind: Direction,
  kg: AdjustedKg,
  reason: Reason,
}

fn propose(grader: Grader, edit tx: Tx, new: NewAdjustment) -> Created<AdjustmentLine> {
  claim books.update.calls.size <= 1

  // It goes in the week that was asked for, which has begun.
  claim before books.update(_, found, monday, _) {
    materials.find(_, new.material) returned found
      and monday == new.week
      and any plant.today returned today { calendar.days_from(monday, today) >= 0 }
  }

  claim before week.Week.propose(_, added) {
    (added.kind, added.kg, added.reason) == (new.kind, new.kg, new.reason)
      and added.recorded_by == grader.id
  }

  if new.week > plant.today() {
    fail error.new(422, "that week hasn't begun", code: "future_week")
  }

  proposal = Proposal { kind: new.kind, kg: new.kg, reason: new.reason, recorded_by: grader.id }
  material = materials.find(edit tx, new.material)
  saved = books.update(edit tx, material, new.week, (stored, _) => stored.propose(proposal))
  Created(lines.find_adjustment(edit tx, maps.last_key(saved.adjustments)).line())
}
