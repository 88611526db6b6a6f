// A ruling of either kind takes effect whole or not at all, and is recorded.
import json
import keys
import tasks
import server/scenarios { wait }
import ../main {
  add_account, ask, ask_as, column, couple, editor, is_refused, post_volume, reword, rule, shown,
  status_of, statuses, test_keys, with_two_sides, with_volume, with_whole_lines,
}

with scenarios
with Keys, keys.KeyChecks = test_keys()

test "a ruling that's refused leaves everything as it was" {
  twice = "德明，生于三年，卒于三年，配李氏。"
  with_two_sides(twice, twice, "生于三年>生于五年", "生于>诞于", (east, a, b) => {
    c = ask_as(east, "李氏>季氏")
    before = east.get("/volumes/1/corrections").body
    expect is_refused(rule(editor(), [a, b]), 409, "wording_ambiguous")
    expect is_refused(rule(editor(), [a, c]), 409, "no_conflict")
    expect is_refused(reword(editor(), [a, b], "生于四年>诞于五年"), 409, "wording_not_found")
    expect is_refused(reword(editor(), [a, b], "李氏>季氏"), 409, "already_requested")
    expect is_refused(reword(editor(), [a, b], "李氏>李氏"), 400, "no_change")
    expect reword(east, [a, b], "生于三年>诞于五年").status() == 403
    expect reword(editor(), [a, b], "生于三年>诞于五年", note: "").status() == 400
    for field in ["old_wording", "replacement"] {
      body = json.object().put("corrections", [99].map(id => id)).put("note", "注").put(field, "生")
      expect editor().post("/volumes/1/rulings", body.finish()).status() == 400
    }

    expect east.get("/volumes/1/corrections").body == before
    expect statuses() == "waiting waiting pending"
    expect east.get("/volumes/1/rulings").int_at("items.size") == 0
  })
}

test "a ruling is saved whole or not at all, whatever fails" {
  set_time_limit(5m)
  with_volume(["12-3={couple}"], (east, _) => {
    ids = ["李氏。>李氏。女一。", "李氏。>李氏。葬东山。"].map(request => ask_as(east, request))
    _ = simulate(() => reword(editor(), ids, "李氏。>李氏。女一。葬东山。"))
    wait(10s)  // A write goes on after its client is cut off.
    saved = east.get("/volumes/1/rulings").int_at("items.size")
    expect (statuses(), shown(ids[0], "rulings"))
      == if saved == 1 {
        ("superseded superseded pending", "[{east.get("/volumes/1/rulings").int_at("items.0.id")}]")
      } else {
        ("waiting waiting", "[]")
      }
  })
}

test "a ruling has to name live corrections of one entry, and has a note" {
  with_volume(["1=王明", "2=王德"], (east, press) => {
    for (key, name, to) in [("1", "明", "鸣"), ("1", "明", "铭"), ("2", "德", "得")] {
      _ = ask(east, key, name, to)
    }

    _ = editor().post("/corrections/2/reject", "")
    _ = post_volume("卷二", ["1=王明"])
    _ = east.post("/volumes/2/corrections", `{"entry":"1","old_wording":"明","replacement":"鸣"}`)
    expect [east, press].all(client => rule(client, [1]).status() == 403)
    expect rule(editor(), []).status() == 400 and rule(editor(), [9, 9]).status() == 400
    for note in ["", "注".repeat(1_001)] {
      body = "\{\"corrections\":[9],\"note\":\"{note}\"}"
      expect editor().post("/volumes/1/rulings", body).status() == 400
    }

    expect is_refused(rule(editor(), [1, 2, 3, 4]), 409, "no_such_correction")
    expect is_refused(rule(editor(), [1, 2, 3]), 409, "different_entries")
    expect is_refused(rule(editor(), [1, 2]), 409, "already_decided")
    expect is_refused(rule(editor(), [1]), 409, "no_conflict")
    expect editor().post("/volumes/3/rulings", `{"corrections":[1],"note":"注"}`).status() == 404
    expect east.get("/volumes/3/rulings").status() == 404
  })
}

test "rulings are listed oldest first, in pages, and by entry" {
  with_volume(["1=王明德", "2=王明德"], (east, press) => {
    for key in ["1", "2"] {
      for to in ["玉明德", "王鸣德", "王明得"] { _ = ask(east, key, "王明德", to) }
    }

    for ids in [[4, 5], [1, 3], [5, 6]] { expect rule(editor(), ids).status() == 201 }
    first = press.get("/volumes/1/rulings?limit=2")
    expect column(first, "items", "entry") == "2 1"
    expect press.get("/volumes/1/rulings?after={first.text_at("next")}").int_at("items.0.id") == 3
    of_entry = press.get("/volumes/1/rulings?entry=2")
    expect of_entry.int_at("items.size") == 2 and shown(5, "rulings") == "[1,3]"
    expect of_entry.text_at("items.1.corrections.0.old_wording") == "明德"
  })
}

test "when a ruling and another decision come at once, only one takes effect" {
  with_whole_lines((_, a, b) => {
    (wen, is_uphold) = (add_account("wen", "editor"), each(true, false))
    replies = tasks.map_index(2, at => {
      if at == 0 { return rule(editor(), [a, b]).status() }
      (if is_uphold { wen.post("/corrections/{a}/uphold", "") } else { rule(wen, [b, a]) }).status()
    })

    expect replies.count(status => status == 409) == 1
    is_ruled = replies.has(201)
    expect editor().get("/volumes/1/rulings").int_at("items.size") == if is_ruled { 1 } else { 0 }
    expect status_of(b) == if is_ruled { "pending" } else { "superseded" }
  })
}
