// Graders deduct contamination from inbound loads.
import error
import json { Json }
import server/db { Tx }
import server/http { Created }
import server/verbs { Verbs }
import ./access { Grader }
import ./books
import ./lines { DeductionLine, StoredDeduction, StoredTicket }
import ./materials
import ./week { Deduction, Kg, Reason }

pub fn add_routes(edit router: http.Router<Text>) {
  router.change("POST /tickets/:id/deductions", record_deduction)
  router.change("POST /deductions/:id/corrections", correct_deduction)
}

data Finding is Json { kg: Kg, reason: Reason }

fn record_deduction(
  grader: Grader,
  edit tx: Tx,
  id: Int,
  finding: Finding,
) -> Created<DeductionLine> {
  claim books.update.calls.size <= 1

  // It takes the grader's weight off an inbound load, whichever of that load's lines was named.
  claim before save_deduction(_, load, deduction) {
    any lines.ticket_versions(_, named) returned found { named == id and load == found.original }
      and load.ticket.kind is :inbound
      and deduction.ticket_id == load.id.value
      and (deduction.kg, deduction.recorded_by) == (finding.kg, grader.id)
      and deduction.corrects is none
      and deduction.replaced_kg == 0
  }

  load = lines.ticket_versions(edit tx, id).original
  if load.ticket.kind is not :inbound {
    fail error.new(422, "only an inbound load has deductions", code: "not_inbound")
  }

  save_deduction(edit tx, load, Deduction {
    ticket_id: load.id.value,
    kg: finding.kg,
    reason: finding.reason,
    recorded_by: grader.id,
  })
}

fn correct_deduction(
  grader: Grader,
  edit tx: Tx,
  id: Int,
  finding: Finding,
) -> Created<DeductionLine> {
  claim books.update.calls.size <= 1

  // A correction names the original, stays on its load, and replaces its latest weight.
  claim before save_deduction(_, load, deduction) {
    (deduction.kg, deduction.recorded_by) == (finding.kg, grader.id)
      and any lines.latest_deduction(_, named) returned last {
        named == id
          and lines.find_ticket(_, last.deduction.ticket_id) returned load
          and deduction.ticket_id == load.id.value
          and deduction.corrects == (last.deduction.corrects else last.id.value)
          and deduction.replaced_kg == last.deduction.kg
      }
  }

  latest = lines.latest_deduction(edit tx, id)
  load = lines.find_ticket(edit tx, latest.deduction.ticket_id)
  save_deduction(edit tx, load, Deduction {
    ticket_id: load.id.value,
    kg: finding.kg,
    reason: finding.reason,
    recorded_by: grader.id,
    corrects: latest.original_id(),
    replaced_kg: latest.deduction.kg,
  })
}

// The database refuses deductions that come to more than their load, in whichever weeks they are.
fn save_deduction(edit tx: Tx, load: StoredTicket, deduction: Deduction) -> Created<DeductionLine> {
  // A deduction goes in its load's books, in an open week that's no earlier than the load's.
  claim before books.update(_, material, monday, _) {
    materials.find(_, load.material) returned material
      and books.is_amending_week(monday, material, load.week)
  }

  claim before books.update { lines.successor(_, load) returned none }
  claim before week.Week.add_deduction(_, added) { added == deduction }

  lines.check_not_moved(edit tx, load)
  material = materials.find(edit tx, load.material)
  monday = books.week_for_amending(edit tx, material, load.week)
  books.update(edit tx, material, monday, (stored, _) => stored.add_deduction(deduction))
  Created(lines.just_added<StoredDeduction>(edit tx).line())
}
