// Who pays for each line of a printer's bill.
import json { Json }
import sql { Row }
import ./cause { Payer }
import ./correction { Correction, Round }

pub table Reason  | payer: Payer {
  alteration      | :clan     // The clan changed its own text.
  printer_error   | :printer  // The correction mends something that the printer set wrongly.
  not_worked_in   | :printer  // The billed proof didn't change the passage.
  rework          | :printer  // It was worked in before, and then came out wrong or was lost.
  already_charged | :printer
}

pub Reason is Json
pub Reason is Row

fn reason_for(billed: Correction, round: Round, is_charged: Bool) -> Reason {
  if billed.cause == :printer_error { return :printer_error }

  first_round = billed.worked_in else return :not_worked_in
  if round < first_round { return :not_worked_in }
  if round > first_round { return :rework }
  if is_charged { :already_charged } else { :alteration }
}

// Takes the correction on each line of a bill for one round's proof, and the ids of those that
// other bills have charged to the clan.
pub fn assess(billed: [Correction], round: Round, charged_before: Set<Int>) -> List<Reason> {
  claim result.size == billed.size

  // The clan pays only for its own alterations, and only for the first work on each.
  claim every at in 0..billed.size {
    if result[at].payer == :clan {
      billed[at].cause == :alteration and billed[at].worked_in == round
    }
  }

  // It never pays twice for one correction.
  claim every at in 0..billed.size {
    if result[at].payer == :clan {
      not charged_before.has(billed[at].id) and every earlier in 0..at {
        result[earlier].payer == :printer or billed[earlier].id != billed[at].id
      }
    }
  }

  // It does pay once for each that's billed for the right round.
  claim every each in billed {
    if each.cause == :alteration and each.worked_in == round and not charged_before.has(each.id) {
      any at in 0..billed.size { billed[at].id == each.id and result[at].payer == :clan }
    }
  }

  var charged = copy charged_before, reasons = List<Reason>()
  for line, each in billed {
    invariant reasons.size == line
    invariant every id: Int {
      charged.has(id)
        == (charged_before.has(id)
          or any at in 0..line { billed[at].id == id and reasons[at].payer == :clan })
    }

    invariant every at in 0..line {
      if billed[at].cause == :alteration and billed[at].worked_in == round {
        charged.has(billed[at].id)
      }
    }

    reason = reason_for(each, round, charged.has(each.id))
    if reason.payer == :clan { charged.add(each.id) }
    reasons.push(reason)
  }

  reasons
}
