// A bill charges the clan once for each alteration, in the round of its first work.
import error
import keys
import tasks
import server/db
import server/scenarios { TestClient }
import server/test_db
import ../access
import ../main {
  ask, ask_as, bill, charges_on, column, editor, is_refused, post_volume, send_entry, send_proof,
  test_keys, with_first_proof, with_volume,
}

with scenarios
with Keys, keys.KeyChecks = test_keys()

// After round 2, correction 1 mends a printer's error, 2 is done, 3 is partly done and 4 is missed.
fn with_second_proof(scene: fn(TestClient, TestClient)) {
  with_volume(["1=王明生于光绪三年"], (east, press) => {
    _ = send_proof(press, 1, ["1=玉明生于光绪三年"])
    for (old_wording, replacement) in [("玉", "王"), ("明", "鸣"), ("光绪", "同治"), ("三", "五")] {
      _ = ask(east, "1", old_wording, replacement)
    }

    _ = send_proof(press, 2, ["1=王鸣生于同绪三年"])
    scene(east, press)
  })
}

test "each line of a bill says who pays, and why" {
  with_second_proof((east, press) => {
    first = bill(press, "A", 2, [1, 2, 3, 4])
    expect column(first, "lines", "reason") == "printer_error alteration alteration not_worked_in"
    expect column(first, "lines", "payer") == "printer clan clan printer"
    expect editor().get("/bills/{first.int_at("id")}").body == first.body

    _ = send_proof(press, 3, ["1=王明生于同治五年"])
    _ = send_proof(press, 4, ["1=王鸣生于同治五年"])
    expect column(bill(press, "B", 3, [3, 4, 4]), "lines", "reason")
      == "rework alteration already_charged"
    expect column(bill(press, "C", 4, [2]), "lines", "reason") == "rework"

    listed = editor().get("/volumes/1/bills")
    expect listed.contains(`"number":"B","round":3,"clan_total":2.50,"printer_total":5.00`)
    expect east.get("/volumes/1/bills").status() == 403 and east.get("/bills/1").status() == 403
  })
}

test "a bill has to be for the volume's own proofs and corrections" {
  with_second_proof((east, press) => {
    _ = post_volume("卷二", ["1=王明"])
    other =
      east.post("/volumes/2/corrections", `{"entry":"1","old_wording":"明","replacement":"鸣"}`)
    expect is_refused(bill(press, "A", 2, [2, other.int_at("id")]), 409, "no_such_correction")
    for round in [0, 3] {
      expect is_refused(bill(press, "A", round, [2]), 409, "wrong_round")
    }

    expect bill(east, "A", 2, [2]).status() == 403
    for amount in ["-1", "0.001", "100000000.01"] {
      body =
        `{"number":"A","round":2,"lines":[{"correction_id":2,"amount":N}]}`.replace("N", amount)
      expect press.post("/volumes/1/bills", body).status() == 400
    }

    expect bill(press, "A", 2, [2]).status() == 201
    expect is_refused(bill(press, "A", 2, [3]), 409, "number_taken")
  })
}

test "two bills at once charge the clan once, and deleting that one frees its corrections" {
  with_second_proof((_, press) => {
    senders = [copy press, editor()]
    replies = tasks.map_index(2, at => bill(senders[at], "{at}", 2, [2]))
    expect replies.map(reply => reply.text_at("lines.0.payer")).sorted() == ["clan", "printer"]

    charged =
      replies.first_where(reply => reply.text_at("lines.0.payer") == "clan") else panic("one is")
    expect press.delete("/bills/{charged.int_at("id")}").status() == 403
    expect editor().delete("/bills/{charged.int_at("id")}").status() == 204
    expect bill(press, "again", 2, [2]).text_at("lines.0.payer") == "clan"
  })
}

test "a bill's totals are exact, and one that's deleted is gone and can be sent again" {
  with_first_proof("生于光绪三年，配李氏。", "生于光绪三年，配李氏。", () => {
    for written in ["三年>五年", "李氏>季氏"] { _ = ask_as(editor(), written) }
    send_entry(2, "生于光绪五年，配季氏。")
    body = `{"number":"A-1","round":2,"lines":[`
      + `{"correction_id":1,"amount":0.1},{"correction_id":2,"amount":0.2}]}`
    first = editor().post("/volumes/1/bills", body)
    expect charges_on(first) == "alteration alteration 0.30 0.00"

    path = "/bills/{first.int_at("id")}"
    expect editor().delete(path).status() == 204
    expect editor().get(path).status() == 404 and editor().delete(path).status() == 404
    again = editor().post("/volumes/1/bills", body)
    expect again.status() == 201 and charges_on(again) == charges_on(first)
  })
}

fn charge_the_clan(correction_id: Int) {
  with db.Pool = db.new_pool(), db.Db = test_db.of_scene() {
    db.transaction(tx => {
      lines = access.bill_lines_to_add(access.lock_volume(edit tx, 1))
      tx.execute("""
        insert into {lines} (bill_id, position, correction_id, amount, payer, reason)
        values (1, {correction_id}, {correction_id}, 1, 'clan', 'alteration')
        """)
    })
  }
}

test "the database itself refuses a wrong charge to the clan" {
  with_second_proof((_, press) => {
    _ = bill(press, "A", 2, [2])
    for id in [1, 2, 4] { expect charge_the_clan(id) fails error.Error { .. } }
    charge_the_clan(3)
  })
}
