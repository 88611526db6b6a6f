// The routes for the printer's bills.
import error
import format
import json { Json }
import sql { Row }
import server/db { Page, Tx }
import server/http { Created }
import server/verbs { Verbs }
import ./access { Editor, PrinterOrEditor }
import ./cause { Payer }
import ./charges { Reason }
import ./correction { Correction, Round }
import ./volumes { Paging }

pub fn add_routes(edit router: http.Router<Text>) {
  router.with(http.Options { max_body: 1 << 20, cpu: 5s }, group => {
    group.change("POST /volumes/:id/bills", add_bill)
    group.query("GET /bills/:id", show_bill)
  })

  router.query("GET /volumes/:id/bills", list_bills)
  router.change("DELETE /bills/:id", delete_bill)
}

type Money = Decimal(2)

data NewLine is Json { correction_id: Int, amount: Money }
  where 0 <= amount <= 100_000_000, "must have an amount from 0 to 100,000,000"

type BillNumber = Text where 1 <= it.char_count() <= 100
type NewLines = List<NewLine> where 1 <= it.size <= 10_000, "must have 1 to 10,000 lines"

// A bill for the corrections that the printer worked into one round's proof.
data NewBill is Json { number: BillNumber, round: Round, lines: NewLines }

data Line is Json, Row { correction_id: Int, amount: Money, payer: Payer, reason: Reason }
data LineRow is Row { bill_id: Int, position: Int, line: Line }

data Bill is Json, Row {
  id: Int,
  volume_id: Int,
  number: Text,
  round: Round,
  clan_total: Money,
  printer_total: Money,
}

data ItemizedBill is Json { bill: format.Flat<Bill>, lines: List<Line> }

fn total(lines: [Line], payer: Payer) -> Money {
  lines.filter(line => line.payer == payer).sum(line => line.amount)
}

fn add_bill(sender: PrinterOrEditor, edit tx: Tx, id: Int, new: NewBill) -> Created<ItemizedBill> {
  volume = access.lock_volume(edit tx, id)
  if not (1 <= new.round <= volume.round) {
    fail error.conflict("the volume has no proof of that round", code: "wrong_round")
  }

  lines = assess(edit tx, sender, id, new)
  bill = tx.execute_one<Bill>("""
    insert into {access.bills_to_change(volume)} (volume_id, number, round, clan_total, printer_total)
    values ({id}, {new.number}, {new.round}, {total(lines, :clan)}, {total(lines, :printer)})
    on conflict (volume_id, number) do nothing returning *
    """)
    else fail error.conflict("the volume has a bill with that number", code: "number_taken")

  rows =
    List.filled_by(lines.size, at => LineRow { bill_id: bill.id, position: at, line: lines[at] })
  _ = tx.insert_all(access.bill_lines_to_add(volume), rows)
  Created(ItemizedBill { bill: format.Flat(bill), lines })
}

fn assess(edit tx: Tx, sender: PrinterOrEditor, volume_id: Int, bill: NewBill) -> List<Line> {
  ids = bill.lines.map(line => line.correction_id)
  found = tx.all<Correction>(
    "select * from {access.corrections()} where volume_id = {volume_id} and id = any({ids})"
  )
  by_id = Map.of(found, each => (each.id, copy each))
  var billed = List<Correction>()
  for id in ids {
    billed.push(
      by_id.get(id)
        else fail error.conflict("the volume has no correction {id}", code: "no_such_correction")
    )
  }

  charged = tx.all<Int>("""
    select correction_id from {access.bill_lines(sender)}
    where payer = 'clan' and correction_id = any({ids})
    """)

  reasons = charges.assess(billed, bill.round, Set.of(charged))
  List.filled_by(ids.size, at => Line {
    correction_id: ids[at],
    amount: bill.lines[at].amount,
    payer: reasons[at].payer,
    reason: reasons[at],
  })
}

fn list_bills(reader: PrinterOrEditor, edit tx: Tx, id: Int, paging: Paging) -> Page<Bill> {
  volumes.must_exist(edit tx, id)
  tx.page<Bill>(access.bills(reader).where("volume_id = {id}"), "id", paging.page())
}

fn show_bill(reader: PrinterOrEditor, edit tx: Tx, id: Int) -> ItemizedBill {
  bill = error.found(tx.find<Bill>(access.bills(reader), id))
  lines =
    tx.all<Line>("select * from {access.bill_lines(reader)} where bill_id = {id} order by position")
  ItemizedBill { bill: format.Flat(bill), lines }
}

// For a bill that was wrong. Its corrections can then be billed again.
fn delete_bill(editor: Editor, edit tx: Tx, id: Int) {
  volume = access.lock_volume_of_bill(edit tx, editor, id)
  tx.must_change("delete from {access.bills_to_change(volume)} where id = {id}")
}
