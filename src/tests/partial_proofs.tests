// A partial proof checks the entries that it lists, and changes no other.
import keys
import tasks
import server/scenarios { TestClient }
import server/test_db
import ../main {
  ask, ask_wife, billed, changed_entries, column, deming, editor, is_ready, is_refused, send_pages,
  send_proof, shown, statuses, test_keys, totals, upheld, wenfu, wenfu_revised, wenhua, with_volume,
}
import ../model { Four }

with scenarios
with Keys, keys.KeyChecks = test_keys()

const deming_revised: Str = "12-1=德明，生于光绪五年。"

// Round 1 is a whole proof of the manuscript, with this for its second entry.
fn with_three_entries(second: Str, scene: fn(TestClient, TestClient)) {
  with_volume([deming, wenfu, wenhua], (east, press) => {
    expect send_proof(press, 1, [deming, second, wenhua]).json_at("partial") == "false"
    scene(east, press)
  })
}

fn ask_year(client: TestClient) -> Int { ask(client, "12-1", "三年", "五年").int_at("id") }

test "a partial proof closes a correction, and drops no other entry" {
  with_three_entries(wenfu, (east, press) => {
    _ = ask_year(east)
    second = send_pages(press, 2, [deming_revised])
    expect second.status() == 201 and second.json_at("partial") == "true"
    expect totals(second) == [1, 0, 0, 0, 0] and is_ready()
    expect east.get("/volumes/1/entries?key=12-2").text_at("items.0.printed") == "文富，配李氏。"

    listed = east.get("/volumes/1/proofs")
    expect listed.json_at("items.0.partial") == "false" and listed.json_at("items.1") == second.body
  })
}

test "a proof is of the whole volume unless it says that it's partial" {
  with_three_entries(wenfu, (east, press) => {
    _ = ask_year(east)
    second = if each(true, false) {
      send_pages(press, 2, [deming_revised], partial: "false")
    } else {
      send_proof(press, 2, [deming_revised])
    }

    expect second.json_at("partial") == "false"
    expect changed_entries() == "12-2 12-3" and not is_ready()
  })
}

test "a correction stays pending until its entry is listed, and is billed for that round" {
  with_three_entries(wenfu, (east, press) => {
    ids = [ask_year(east), ask_wife(east)]
    expect send_pages(press, 2, [deming_revised]).int_at("missed") == 0
    expect statuses() == "done pending" and east.get("/volumes/1").int_at("open_corrections") == 1
    expect billed(2, ids) == "alteration not_worked_in 5.00 5.00"

    _ = send_pages(press, 3, [wenfu_revised])
    expect is_ready() and billed(3, ids) == "rework alteration 5.00 5.00"
  })
}

fn found_in(round: Int) -> Text {
  column(editor().get("/volumes/1/proofs/{round}/findings"), "items", "entry")
}

test "a missed correction stays missed, and isn't counted again, while its entry isn't listed" {
  with_three_entries(wenfu, (east, press) => {
    _ = ask_wife(east)
    _ = send_pages(press, 2, [wenfu])
    expect statuses() == "missed"

    third = send_pages(press, 3, [wenhua])
    expect totals(third) == [0, 0, 0, 0, 0] and third.int_at("waiting") == 0
    expect found_in(3) == "" and statuses() == "missed"
  })
}

test "a change stays listed, and the printer's to mend, while its entry isn't listed" {
  with_three_entries(wenfu_revised, (east, press) => {
    _ = ask_year(east)
    expect send_pages(press, 2, [deming_revised]).int_at("unrequested_changes") == 0
    expect found_in(2) == "12-1" and changed_entries() == "12-2" and not is_ready()
    expect east.get("/volumes/1/changes").json_at("items.0.changes")
      == `[{"at":4,"agreed":"李","printed":"季"}]`

    mend = ask(east, "12-2", "季氏", "李氏").int_at("id")
    _ = send_pages(press, 3, [wenfu])
    expect is_ready() and billed(3, [mend]) == "printer_error 0.00 5.00"
  })
}

test "a partial proof reopens a correction only if it lists that entry without it" {
  with_three_entries(wenfu, (east, press) => {
    id = ask_year(east)
    _ = send_pages(press, 2, [deming_revised])
    expect send_pages(press, 3, [wenhua]).status() == 201 and statuses() == "done"
    expect send_pages(press, 4, [deming]).int_at("reopened") == 1
    expect statuses() == "missed" and shown(id, "reopened") == "true"
  })
}

test "a partial proof takes an entry out by an empty text, and adds one by a new key" {
  is_requested = each(true, false)
  with_three_entries(wenfu, (east, press) => {
    if is_requested {
      _ = ask(east, "12-3", "文华，葬东山。", "")
      _ = ask(east, "12-4", "", "文贵，早卒。")
    }

    second = send_pages(press, 2, ["12-3=", "12-4=文贵，早卒。"])
    expect (statuses(), second.int_at("unrequested_changes"), is_ready())
      == if is_requested { ("done done", 0, true) } else { ("", 2, false) }
  })
}

test "a request that's upheld after a partial proof of other entries is worked in that round" {
  with_three_entries(wenfu, (east, press) => {
    id = ask_year(east)
    _ = ask(east, "12-1", "三年", "六年")
    expect send_pages(press, 2, [deming_revised]).int_at("waiting") == 2
    expect send_pages(press, 3, [wenhua]).int_at("waiting") == 0
    expect east.get("/volumes/1").int_at("waiting_corrections") == 2
    expect upheld(id) == "done" and is_ready()
    expect billed(3, [id]) == "alteration 5.00 0.00"
  })
}

test "a partial proof is refused as any other is, and `partial` has to be a boolean" {
  with_three_entries(wenfu, (east, press) => {
    expect send_pages(press, 2, []).status() == 400
    expect send_pages(press, 2, [deming, deming_revised]).status() == 400
    expect send_pages(press, 2, ["12-1={"王".repeat(4_001)}"]).status() == 400
    for partial in [`"yes"`, `"true"`, "1", "0", "null", "[]"] {
      expect send_pages(press, 2, [deming], partial).status() == 400
    }

    expect send_pages(east, 2, [deming]).status() == 403
    expect is_refused(send_pages(press, 3, [deming]), 409, "wrong_round")
    expect east.get("/volumes/1").int_at("round") == 1
  })
}

test "a first proof may be partial, and the other entries keep the manuscript's text" {
  with_volume([deming, wenfu], (east, press) => {
    expect totals(send_pages(press, 1, [deming])) == [0, 0, 0, 0, 0] and not is_ready()
    expect east.get("/volumes/1/entries?key=12-2").text_at("items.0.printed") == "文富，配李氏。"
  })
}

test "of two partial proofs for one round, one is taken and the other changes nothing" {
  with_three_entries(wenfu, (east, press) => {
    _ = [ask_year(east), ask_wife(east)]
    (senders, pages) = ([press, editor()], [deming_revised, wenfu_revised])
    replies = tasks.map_index(2, at => send_pages(senders[at], 2, [pages[at]]).status())
    expect replies.sorted() == [201, 409]
    expect statuses() == if replies[0] == 201 { "done pending" } else { "pending done" }
  })
}

test "a request that comes with a partial proof of another entry stays pending" {
  with_three_entries(wenfu, (east, press) => {
    replies = tasks.map_index(2, at => {
      if at == 0 { ask(east, "12-1", "三年", "五年") } else { send_pages(press, 2, [wenfu]) }
    })

    expect replies.all(reply => reply.status() == 201) and statuses() == "pending"
  })
}

// ## Against a whole proof

const page_texts: List<Text> = ["配李氏。", "配季氏。", "配黎氏。葬东山。", ""]

// What happens to one of four entries. The manuscript lacks the last.
type Event = ask(Four) | revise(Four) | uphold | reject

// Returns the next round. Some of the requests and decisions are refused.
fn play(history: [(Four, Event)]) -> Int {
  var round = 1
  for (key, event) in history {
    match event {
      :ask(wanted) => {
        found = editor().get("/volumes/1/entries?key={key}")
        printed = column(found, "items", "printed")
        _ = ask(editor(), "{key}", printed, page_texts[wanted])
      }
      :revise(text) => {
        expect send_pages(editor(), round, ["{key}={page_texts[text]}"]).status() == 201
        round += 1
      }
      :uphold | :reject => {
        found = editor().get("/volumes/1/corrections?entry={key}")
        last = found.int_at("items.size") - 1
        if last < 0 { continue }
        decision = if event == :uphold { "uphold" } else { "reject" }
        _ = editor().post("/corrections/{found.int_at("items.{last}.id")}/{decision}", "")
      }
    }
  }

  round
}

// Every row that's saved about an entry, by its key.
fn saved_rows() -> Map<Text, List<Text?>> {
  var by_key = Map.of(["0", "1", "2", "3"], key => (copy key, List<Text?>()))
  for row in test_db.rows("""
    select key, saved::text from entry saved
    union all select entry, saved::text from correction saved
    union all select entry, saved::text from finding saved
    order by 2
    """) {
    by_key[row[0] else panic("a key isn't null")].push(row[1])
  }

  by_key
}

type History = List<(Four, Event)> where it.size <= 30

test "a partial proof saves what a whole one would for its entries, and nothing for the rest" (
  history: History,
  texts: [Four; 4],
  is_listed: [Bool; 4],
) {
  set_time_limit(5m)
  pages = List.filled_by(4, key => "{key}={page_texts[texts[key]]}")
  listed = [0, 1, 2, 3].filter(key => is_listed[key])
  var expected = Map<Text, List<Text?>>()
  manuscript = ["0=配李氏。", "1=配李氏。", "2=配李氏。"]
  with_volume(manuscript, (_, press) => {
    round = play(history)
    expected = saved_rows()
    expect send_proof(press, round, pages.map(page => page[..])).status() == 201
    after = saved_rows()
    for key in listed { expected["{key}"] = after["{key}"] }
  })

  with_volume(manuscript, (_, press) => {
    sent = send_pages(press, play(history), listed.map(key => pages[key][..]))
    expect sent.status() == if listed.is_empty() { 400 } else { 201 }
    expect saved_rows() == expected
  })
}
