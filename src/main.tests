// The helpers for running the real server beside an empty database, on a simulated network and
// clock, and the tests that cover all of it. Each rule's own tests are in tests/.
import json { Json }
import keys { FakeKeys }
import sql
import tasks
import server/access_test { Customer }
import server/db { Schema }
import server/request_search
import server/scenarios { Reply, TestClient, anonymous, as_user, wait }
import server/test_db
import ./cause { Payer }
import ./collation { Change }
import ./correction { Request, Status, request_of }
import ./model { Four, Model, Seen, Step, Subject }

with scenarios

const admin_token: Str = "the admin's token for tests"

// Runs the server on a database that has had these migrations, and then these rows put in it. The
// test database accepts any client, so its password is empty.
pub fn with_saved(steps: [db.Step], inserts: [Sql], scene: fn()) {
  with Keys, KeyChecks =
      FakeKeys.with_keys([("DATABASE_URL", "".bytes), ("ADMIN_TOKEN", admin_token.bytes)]) {
    test_db.run(main, steps, inserts: inserts, scene)
  }
}

fn with_server(scene: fn()) { with_saved(database.Migrations.steps, [], scene) }

fn with_token(name: Str, token: Str) -> TestClient {
  as_user(name).with_header("authorization", "Bearer {token}")
}

pub fn editor() -> TestClient { with_token("admin", admin_token) }

pub fn add_account(name: Str, role: Str) -> TestClient {
  id = editor()
    .post("/accounts", json.object().put("name", name).put("role", role).finish())
    .int_at("id")
  with_token(name, editor().post("/accounts/{id}/token", "").text_at("token"))
}

// ## Reading a reply

pub fn is_refused(reply: Reply, status: Int, code: Str) -> Bool {
  reply.status() == status and reply.text_at("code") == code
}

// The text of one field in each item of a list.
pub fn column(reply: Reply, list: Str, field: Str) -> Text {
  List.filled_by(reply.int_at("{list}.size"), at => reply.text_at("{list}.{at}.{field}")).join(" ")
}

pub fn read_list<T: Json + Owned>(reply: Reply, list: Str) -> List<T> {
  json.decode<List<T>>(reply.json_at(list)) catch e { panic("{e}") }
}

pub fn totals(summary: Reply) -> List<Int> {
  ["done", "partly_done", "missed", "reopened", "unrequested_changes"].map(
    name => summary.int_at(name)
  )
}

pub fn whose(correction: Reply) -> Text {
  "{correction.text_at("cause")} {correction.text_at("payer")}"
}

pub const the_printers: Str = "printer_error printer"
pub const the_clans: Str = "alteration clan"

// A bill's reasons, the clan's total and the printer's.
pub fn charges_on(added: Reply) -> Text {
  totals_due = ["clan_total", "printer_total"].map(name => added.json_at(name))
  "{column(added, "lines", "reason")} {totals_due.join(" ")}"
}

// ## Calls to volume 1

// Each entry is written "key=text".
fn entries_json(entries: [Str]) -> Text {
  objects = entries.map(written => {
    (key, text) = written.cut('=')
    json.object().put("key", key).put("text", text else panic("an entry has an =")).finish()
  })

  "[{objects.join(",")}]"
}

pub fn post_volume(title: Str, entries: [Str]) -> Reply {
  editor().post("/volumes", "\{\"title\":{json.quote(title)},\"entries\":{entries_json(entries)}}")
}

// Volume 1 has these entries, and the scene gets a branch and a printer.
pub fn with_volume(entries: [Str], scene: fn(TestClient, TestClient)) {
  with_server(() => {
    expect post_volume("卷一", entries).status() == 201
    scene(add_account("east", "branch"), add_account("press", "printer"))
  })
}

pub fn ask(client: TestClient, key: Str, old_wording: Str, replacement: Str) -> Reply {
  body =
    json.object().put("entry", key).put("old_wording", old_wording).put("replacement", replacement)
  client.post("/volumes/1/corrections", body.finish())
}

pub fn send_proof(client: TestClient, round: Int, entries: [Str]) -> Reply {
  client.post("/volumes/1/proofs", "\{\"round\":{round},\"entries\":{entries_json(entries)}}")
}

// `partial` is that field's JSON.
pub fn send_pages(client: TestClient, round: Int, entries: [Str], partial: Str = "true") -> Reply {
  client.post(
    "/volumes/1/proofs",
    "\{\"round\":{round},\"partial\":{partial},\"entries\":{entries_json(entries)}}",
  )
}

// Accepts the first change that's listed.
pub fn accept_first(client: TestClient) -> Reply {
  listed = editor().get("/volumes/1/changes")
  body = "\{\"entry\":{listed.json_at("items.0.entry")},\"change\":{listed.json_at("items.0.changes.0")}}"
  client.post("/volumes/1/changes/accept", body)
}

pub fn upheld(id: Int) -> Text {
  editor().post("/corrections/{id}/uphold", "").text_at("status")
}

pub fn rule(client: TestClient, ids: [Int]) -> Reply {
  body = json.object().put("corrections", ids.map(id => id)).put("note", "两房都对")
  client.post("/volumes/1/rulings", body.finish())
}

pub fn reword(client: TestClient, ids: [Int], written: Str, note: Str = "两条都收") -> Reply {
  Request { old_wording, replacement } = request_of(written)
  body = json.object()
    .put("corrections", ids.map(id => id))
    .put("note", note)
    .put("old_wording", old_wording)
    .put("replacement", replacement)
  client.post("/volumes/1/rulings", body.finish())
}

// Bills the same amount for each correction.
pub fn bill(
  client: TestClient,
  number: Str,
  round: Int,
  ids: [Int],
  amount: Str = "2.50",
) -> Reply {
  lines = ids.map(id => "\{\"correction_id\":{id},\"amount\":{amount}}").join(",")
  client.post(
    "/volumes/1/bills",
    "\{\"number\":\"{number}\",\"round\":{round},\"lines\":[{lines}]}",
  )
}

// Bills 5 for each correction.
pub fn billed(round: Int, ids: [Int]) -> Text {
  charges_on(bill(editor(), "{round}", round, ids, "5"))
}

// ## What volume 1 shows

pub fn statuses() -> Text {
  column(editor().get("/volumes/1/corrections"), "items", "status")
}

pub fn status_of(id: Int) -> Text { editor().get("/corrections/{id}").text_at("status") }

pub fn shown(id: Int, field: Str) -> Text { editor().get("/corrections/{id}").json_at(field) }

pub fn agreed_text() -> Text { editor().get("/volumes/1/entries").text_at("items.0.agreed") }

pub fn changed_entries() -> Text { column(editor().get("/volumes/1/changes"), "items", "entry") }

pub fn is_ready() -> Bool { editor().get("/volumes/1").json_at("ready") == "true" }

pub fn unproofed(volume: Int = 1) -> Int {
  editor().get("/volumes/{volume}").int_at("unproofed_entries")
}

// ## A volume whose one entry is "12-3"

pub const couple: Str = "德明，配李氏。"

pub const sons: Str = "生子三：文富、文贵、文华。"
pub const two_sons: Str = "生子三：文富、文华。"
pub const wives: Str = "配李氏，继配王氏，葬东山。"

pub const full_entry: Str = "德明，生于光绪三年，配李氏，葬东山。"
pub const with_year: Str = "德明，生于光绪五年，配李氏，葬东山。"
pub const with_wife: Str = "德明，生于光绪三年，配季氏，葬东山。"

pub fn send_entry(round: Int, text: Str) {
  expect send_proof(editor(), round, ["12-3={text}"]).status() == 201
}

pub fn request(old_wording: Str, replacement: Str) -> Reply {
  ask(editor(), "12-3", old_wording, replacement)
}

pub fn ask_as(client: TestClient, written: Str) -> Int {
  Request { old_wording, replacement } = request_of(written)
  ask(client, "12-3", old_wording, replacement).int_at("id")
}

pub fn with_first_proof(manuscript: Str, first_proof: Str, scene: fn()) {
  with_volume(["12-3={manuscript}"], (_, _) => {
    send_entry(1, first_proof)
    scene()
  })
}

// Each is an entry's key, the old wording and the replacement.
type Rival = (Str, Str, Str)

pub const daughter: Rival = ("12-3", "李氏。", "李氏。女一：淑英。")
pub const burial: Rival = ("12-3", "李氏。", "李氏。葬东山。")

// Makes the requests after round 1, in each possible order. The scene gets their ids as they're
// listed here.
pub fn with_rivals(manuscript: Str, rivals: [Rival], scene: fn(TestClient, List<Int>)) {
  var order = List<Int>()
  for at in 0..rivals.size { order.insert(each(0..=at), at) }
  with_volume([manuscript], (east, press) => {
    _ = send_proof(press, 1, [manuscript])
    var ids = List.filled(rivals.size, 0)
    for at in order {
      (key, old_wording, replacement) = rivals[at]
      ids[at] = ask(east, key, old_wording, replacement).int_at("id")
    }

    scene(press, ids)
  })
}

// After round 1, account 2 requests A and account 4 requests B, in either order. The scene gets the
// first of those branches, and the two ids.
pub fn with_two_sides(
  manuscript: Str,
  first_proof: Str,
  a: Str,
  b: Str,
  scene: fn(TestClient, Int, Int),
) {
  with_volume(["12-3={manuscript}"], (east, _) => {
    west = add_account("west", "branch")
    send_entry(1, first_proof)
    if each(true, false) { return scene(east, ask_as(east, a), ask_as(west, b)) }
    b_id = ask_as(west, b)
    scene(east, ask_as(east, a), b_id)
  })
}

pub fn with_whole_lines(scene: fn(TestClient, Int, Int)) {
  with_two_sides(
    full_entry,
    full_entry,
    "{full_entry}>{with_year}",
    "{full_entry}>{with_wife}",
    scene,
  )
}

// ## A volume of several entries

const deming: Str = "12-1=德明，生于光绪三年。"
const wenfu: Str = "12-2=文富，配李氏。"
const wenfu_revised: Str = "12-2=文富，配季氏。"
const wenhua: Str = "12-3=文华，葬东山。"

fn ask_wife(client: TestClient) -> Int { ask(client, "12-2", "李氏", "季氏").int_at("id") }

// ## Accounts

test "only editors hand out tokens, and a new token ends the last one" {
  with_server(() => {
    (east, second_editor) = (add_account("east", "branch"), add_account("wen", "editor"))
    expect anonymous().get("/accounts").status() == 401
    expect east.post("/accounts/3/token", "").status() == 403
    expect second_editor.get("/accounts").text_at("items.1.name") == "east"
    expect editor().post("/accounts/3/token", "").status() == 201
    expect second_editor.get("/accounts").status() == 401
    expect is_refused(
      editor().post("/accounts", `{"name":"east","role":"branch"}`),
      409,
      "name_taken",
    )
  })
}

// ## Volumes

test "an editor adds a volume with its manuscript, which everyone can read" {
  with_server(() => {
    east = add_account("east", "branch")
    expect post_volume("卷一", ["1-2=王德", "1-1=王明\u{FA19}"]).status() == 201
    expect east.get("/volumes").text_at("items.0.title") == "卷一"
    expect east.get("/volumes/1").int_at("round") == 0
    expect east.get("/volumes/1/entries").text_at("items.0.printed") == "王明\u{FA19}"
    expect east.get("/volumes/1/entries?key=1-2").text_at("items.0.agreed") == "王德"
    expect east.get(each("/volumes/2", "/volumes/2/entries")).status() == 404
    expect east.post("/volumes", `{"title":"卷二","entries":[]}`).status() == 403
  })
}

test "a volume needs a title of its own, and entries that differ in their keys" {
  with_server(() => {
    expect post_volume("卷一", ["1=王明"]).status() == 201
    expect is_refused(post_volume("卷一", ["1=王明"]), 409, "title_taken")
    expect post_volume("卷二", ["1=王明", "1=王德"]).status() == 400
    expect post_volume("卷二", []).status() == 400
    expect post_volume("卷二", ["1={"王".repeat(4_001)}"]).status() == 400
    expect editor().get("/volumes").int_at("items.size") == 1
  })
}

// ## Corrections

test "a branch requests a correction, and the printer can only read it" {
  with_volume(["1=王明，子王明德"], (east, press) => {
    expect ask(press, "1", "德", "得").status() == 403
    added = ask(east, "1", "德", "得")
    expect added.status() == 201 and added.int_at("requested_by") == 2
    expect press.get("/corrections/{added.int_at("id")}").body == added.body
    expect press.get("/volumes/1/corrections?open=true").text_at("items.0.replacement") == "得"

    repeat = ask(editor(), "1", "明德", "明得")
    expect repeat.status() == 200 and repeat.body == added.body

    expect is_refused(ask(east, "1", "王明", "王鸣"), 409, "wording_ambiguous")
    expect is_refused(ask(east, "2", "王明", "王鸣"), 409, "wording_not_found")
    expect is_refused(ask(east, "1", "子", "子"), 400, "no_change")
    expect ask(east, "2", "", "王新").status() == 201
    expect statuses() == "pending pending"
  })
}

test "the list of corrections can have just the open ones, or just the others" {
  with_first_proof(full_entry, full_entry, () => {
    for written in ["德明>德鸣", "三年>五年", "李氏>季氏", "李氏>黎氏"] {
      _ = ask_as(editor(), written)
    }

    send_entry(2, "德鸣，生于光绪三年，配李氏，葬东山。")
    listed = ["open=true", "open=false", "open=true&status=waiting"].map(
      query => column(editor().get("/volumes/1/corrections?{query}"), "items", "replacement")
    )
    expect listed == ["五年", "德鸣 季氏 黎氏", ""]
  })
}

// ## Proofs

test "each proof is checked against the corrections, and its findings are kept" {
  with_volume(["1=王明", "2=光绪三年二月", "3=配李氏", "4=子二", "5=女一"], (east, press) => {
    _ = ask(east, "1", "王明", "王鸣")
    _ = ask(east, "2", "三年二月", "五年六月")
    _ = ask(east, "3", "李", "季")
    first = send_proof(press, 1, ["1=王鸣", "2=光绪五年二月", "3=配李氏", "5=女一", "6=王某"])
    expect first.status() == 201 and totals(first) == [1, 1, 1, 0, 2]
    expect statuses() == "done partly_done missed"

    second = send_proof(press, 2, ["1=王明", "2=光绪五年六月", "3=配季氏", "4=子二", "5=女一"])
    expect totals(second) == [2, 0, 1, 1, 0]
    expect statuses() == "missed done done"
    expect east.get("/corrections/1").json_at("reopened") == "true"
    expect east.get("/volumes/1/proofs").json_at("items.0") == first.body

    findings = east.get("/volumes/1/proofs/1/findings")
    expect column(findings, "items", "entry") == "1 2 3 4 6"
    expect findings.text_at("items.1.before") == "光绪三年二月"
    expect findings.text_at("items.1.corrections.0.status") == "partly_done"
    expect findings.json_at("items.3.unrequested_changes")
      == `[{"at":0,"agreed":"子二","printed":""}]`
    expect east.get("/volumes/1/proofs/3/findings").status() == 404
  })
}

test "a compatibility form isn't the character that was requested" {
  with_first_proof("配王氏。", "配王氏。", () => {
    _ = request("王氏", "李氏")
    send_entry(2, "配\u{F9E1}氏。")
    expect statuses() == "partly_done" and not is_ready()
    send_entry(3, "配李氏。")
    expect statuses() == "done" and is_ready()
  })
}

test "proofs come in order, and not from a branch" {
  with_volume(["1=王明"], (east, press) => {
    expect send_proof(east, 1, ["1=王明"]).status() == 403
    expect is_refused(send_proof(press, 2, ["1=王明"]), 409, "wrong_round")
    senders = [press, editor()]
    expect tasks.map_index(2, at => send_proof(senders[at], 1, ["1=王明"]).status()).sorted()
      == [201, 409]
  })
}

test "a correction that comes with a proof is checked by it or against it" {
  with_volume(["1=王明"], (east, press) => {
    replies = tasks.map_index(2, at => {
      if at == 0 { ask(east, "1", "明", "鸣") } else { send_proof(press, 1, ["1=清王明"]) }
    })

    expect replies.all(reply => reply.status() == 201)
    expect statuses() == if replies[1].int_at("missed") == 1 { "missed" } else { "pending" }
    expect totals(send_proof(press, 2, ["1=清王鸣"])) == [1, 0, 0, 0, 1]
  })
}

test "a proof is saved whole or not at all, whatever fails" {
  set_time_limit(5m)
  with_volume(["1=王明", "2=王德"], (east, press) => {
    _ = ask(east, "1", "明", "鸣")
    _ = simulate(() => send_proof(press, 1, ["1=王鸣", "2=王得"]))
    wait(10s)  // A write goes on after its client is cut off, and could commit between these reads.
    proofs_saved = east.get("/volumes/1/proofs").int_at("items.size")
    printed = column(east.get("/volumes/1/entries"), "items", "printed")
    expect (statuses(), printed)
      == if proofs_saved == 1 { ("done", "王鸣 王得") } else { ("pending", "王明 王德") }
  })
}

// ## Readiness

test "a volume is ready once it has a proof with nothing left to do" {
  with_volume(["1=王明", "2=生于"], (east, press) => {
    expect not is_ready()
    _ = send_proof(press, 1, ["1=王明", "2=生于"])
    expect is_ready()

    _ = ask(east, "1", "明", "鸣")
    expect not is_ready() and east.get("/volumes/1").int_at("open_corrections") == 1
    _ = ask(east, "1", "明", "铭")
    expect not is_ready() and east.get("/volumes/1").int_at("waiting_corrections") == 2
    _ = editor().post("/corrections/1/uphold", "")

    _ = send_proof(press, 2, ["1=王鸣", "2=生於"])
    expect not is_ready() and east.get("/volumes/1").int_at("unrequested_changes") == 1
    _ = accept_first(editor())
    expect is_ready()

    _ = send_proof(press, 3, each(["1=王明", "2=生於"], ["1=王鸣", "2="], ["1=王鸣", "3=生於"]))
    expect not is_ready()
  })
}

test "volumes don't affect each other" {
  with_volume(["1=王明"], (east, press) => {
    _ = post_volume("卷二", ["1=王明"])
    _ = ask(east, "1", "明", "鸣")
    _ = send_proof(press, 1, ["1=玉明"])
    clean = press.post("/volumes/2/proofs", `{"round":1,"entries":[{"key":"1","text":"王明"}]}`)
    expect totals(clean) == [0, 0, 0, 0, 0]
    listed = east.get("/volumes")
    expect listed.json_at("items.0.ready") == "false" and listed.json_at("items.1.ready") == "true"
  })
}

// ## Partial proofs

const deming_revised: Str = "12-1=德明，生于光绪五年。"

// Round 1 is a whole proof of the manuscript, with this for its second entry.
fn with_three_entries(second: Str, scene: fn(TestClient, TestClient)) {
  with_volume([deming, wenfu, wenhua], (east, press) => {
    expect send_proof(press, 1, [deming, second, wenhua]).json_at("partial") == "false"
    scene(east, press)
  })
}

fn ask_year(client: TestClient) -> Int { ask(client, "12-1", "三年", "五年").int_at("id") }

fn found_in(round: Int) -> Text {
  column(editor().get("/volumes/1/proofs/{round}/findings"), "items", "entry")
}

test "a partial proof closes a correction, and drops no other entry" {
  with_three_entries(wenfu, (east, press) => {
    _ = ask_year(east)
    second = send_pages(press, 2, [deming_revised])
    expect second.status() == 201 and second.json_at("partial") == "true"
    expect totals(second) == [1, 0, 0, 0, 0] and is_ready()
    expect east.get("/volumes/1/entries?key=12-2").text_at("items.0.printed") == "文富，配李氏。"

    listed = east.get("/volumes/1/proofs")
    expect listed.json_at("items.0.partial") == "false" and listed.json_at("items.1") == second.body
  })
}

test "a proof is of the whole volume unless it says that it's partial" {
  with_three_entries(wenfu, (east, press) => {
    _ = ask_year(east)
    second = if each(true, false) {
      send_pages(press, 2, [deming_revised], partial: "false")
    } else {
      send_proof(press, 2, [deming_revised])
    }

    expect second.json_at("partial") == "false"
    expect changed_entries() == "12-2 12-3" and not is_ready()
  })
}

test "a correction stays pending until its entry is listed, and is billed for that round" {
  with_three_entries(wenfu, (east, press) => {
    ids = [ask_year(east), ask_wife(east)]
    expect send_pages(press, 2, [deming_revised]).int_at("missed") == 0
    expect statuses() == "done pending" and east.get("/volumes/1").int_at("open_corrections") == 1
    expect billed(2, ids) == "alteration not_worked_in 5.00 5.00"

    _ = send_pages(press, 3, [wenfu_revised])
    expect is_ready() and billed(3, ids) == "rework alteration 5.00 5.00"
  })
}

test "a missed correction stays missed, and isn't counted again, while its entry isn't listed" {
  with_three_entries(wenfu, (east, press) => {
    _ = ask_wife(east)
    _ = send_pages(press, 2, [wenfu])
    expect statuses() == "missed"

    third = send_pages(press, 3, [wenhua])
    expect totals(third) == [0, 0, 0, 0, 0] and third.int_at("waiting") == 0
    expect found_in(3) == "" and statuses() == "missed"
  })
}

test "a change stays listed, and the printer's to mend, while its entry isn't listed" {
  with_three_entries(wenfu_revised, (east, press) => {
    _ = ask_year(east)
    expect send_pages(press, 2, [deming_revised]).int_at("unrequested_changes") == 0
    expect found_in(2) == "12-1" and changed_entries() == "12-2" and not is_ready()
    expect east.get("/volumes/1/changes").json_at("items.0.changes")
      == `[{"at":4,"agreed":"李","printed":"季"}]`

    mend = ask(east, "12-2", "季氏", "李氏").int_at("id")
    _ = send_pages(press, 3, [wenfu])
    expect is_ready() and billed(3, [mend]) == "printer_error 0.00 5.00"
  })
}

test "a partial proof reopens a correction only if it lists that entry without it" {
  with_three_entries(wenfu, (east, press) => {
    id = ask_year(east)
    _ = send_pages(press, 2, [deming_revised])
    expect send_pages(press, 3, [wenhua]).status() == 201 and statuses() == "done"
    expect send_pages(press, 4, [deming]).int_at("reopened") == 1
    expect statuses() == "missed" and shown(id, "reopened") == "true"
  })
}

test "a partial proof takes an entry out by an empty text, and adds one by a new key" {
  is_requested = each(true, false)
  with_three_entries(wenfu, (east, press) => {
    if is_requested {
      _ = ask(east, "12-3", "文华，葬东山。", "")
      _ = ask(east, "12-4", "", "文贵，早卒。")
    }

    second = send_pages(press, 2, ["12-3=", "12-4=文贵，早卒。"])
    expect (statuses(), second.int_at("unrequested_changes"), is_ready())
      == if is_requested { ("done done", 0, true) } else { ("", 2, false) }
  })
}

test "a request that's upheld after a partial proof of other entries is worked in that round" {
  with_three_entries(wenfu, (east, press) => {
    id = ask_year(east)
    _ = ask(east, "12-1", "三年", "六年")
    expect send_pages(press, 2, [deming_revised]).int_at("waiting") == 2
    expect send_pages(press, 3, [wenhua]).int_at("waiting") == 0
    expect east.get("/volumes/1").int_at("waiting_corrections") == 2
    expect upheld(id) == "done" and is_ready()
    expect billed(3, [id]) == "alteration 5.00 0.00"
  })
}

test "a partial proof is refused as any other is, and `partial` has to be a boolean" {
  with_three_entries(wenfu, (east, press) => {
    expect send_pages(press, 2, []).status() == 400
    expect send_pages(press, 2, [deming, deming_revised]).status() == 400
    expect send_pages(press, 2, ["12-1={"王".repeat(4_001)}"]).status() == 400
    for partial in [`"yes"`, `"true"`, "1", "0", "null", "[]"] {
      expect send_pages(press, 2, [deming], partial).status() == 400
    }

    expect send_pages(east, 2, [deming]).status() == 403
    expect is_refused(send_pages(press, 3, [deming]), 409, "wrong_round")
    expect east.get("/volumes/1").int_at("round") == 1
  })
}

test "a first proof may be partial, and the other entries keep the manuscript's text" {
  with_volume([deming, wenfu], (east, press) => {
    expect totals(send_pages(press, 1, [deming])) == [0, 0, 0, 0, 0] and not is_ready()
    expect east.get("/volumes/1/entries?key=12-2").text_at("items.0.printed") == "文富，配李氏。"
  })
}

test "of two partial proofs for one round, one is taken and the other changes nothing" {
  with_three_entries(wenfu, (east, press) => {
    _ = [ask_year(east), ask_wife(east)]
    (senders, pages) = ([press, editor()], [deming_revised, wenfu_revised])
    replies = tasks.map_index(2, at => send_pages(senders[at], 2, [pages[at]]).status())
    expect replies.sorted() == [201, 409]
    expect statuses() == if replies[0] == 201 { "done pending" } else { "pending done" }
  })
}

test "a request that comes with a partial proof of another entry stays pending" {
  with_three_entries(wenfu, (east, press) => {
    replies = tasks.map_index(2, at => {
      if at == 0 { ask(east, "12-1", "三年", "五年") } else { send_pages(press, 2, [wenfu]) }
    })

    expect replies.all(reply => reply.status() == 201) and statuses() == "pending"
  })
}

// What happens to one of four entries. The manuscript lacks the last.
type Event = ask(Four) | revise(Four) | uphold | reject

const page_texts: List<Text> = ["配李氏。", "配季氏。", "配黎氏。葬东山。", ""]

// Returns the next round. Some of the requests and decisions are refused.
fn play(history: [(Four, Event)]) -> Int {
  var round = 1
  for (key, event) in history {
    match event {
      :ask(wanted) => {
        found = editor().get("/volumes/1/entries?key={key}")
        printed = column(found, "items", "printed")
        _ = ask(editor(), "{key}", printed, page_texts[wanted])
      }
      :revise(text) => {
        expect send_pages(editor(), round, ["{key}={page_texts[text]}"]).status() == 201
        round += 1
      }
      :uphold | :reject => {
        found = editor().get("/volumes/1/corrections?entry={key}")
        last = found.int_at("items.size") - 1
        if last < 0 { continue }
        decision = if event == :uphold { "uphold" } else { "reject" }
        _ = editor().post("/corrections/{found.int_at("items.{last}.id")}/{decision}", "")
      }
    }
  }

  round
}

// Every row that's saved about an entry, by its key.
fn saved_rows() -> Map<Text, List<Text?>> {
  var by_key = Map.of(["0", "1", "2", "3"], key => (copy key, List<Text?>()))
  for row in test_db.rows("""
    select key, saved::text from entry saved
    union all select entry, saved::text from correction saved
    union all select entry, saved::text from finding saved
    order by 2
    """) {
    by_key[row[0] else panic("a key isn't null")].push(row[1])
  }

  by_key
}

type History = List<(Four, Event)> where it.size <= 30

test "a partial proof saves what a whole one would for its entries, and nothing for the rest" (
  history: History,
  texts: [Four; 4],
  is_listed: [Bool; 4],
) {
  set_time_limit(5m)
  pages = List.filled_by(4, key => "{key}={page_texts[texts[key]]}")
  listed = [0, 1, 2, 3].filter(key => is_listed[key])
  var expected = Map<Text, List<Text?>>()
  manuscript = ["0=配李氏。", "1=配李氏。", "2=配李氏。"]
  with_volume(manuscript, (_, press) => {
    round = play(history)
    expected = saved_rows()
    expect send_proof(press, round, pages.map(page => page[..])).status() == 201
    after = saved_rows()
    for key in listed { expected["{key}"] = after["{key}"] }
  })

  with_volume(manuscript, (_, press) => {
    sent = send_pages(press, play(history), listed.map(key => pages[key][..]))
    expect sent.status() == if listed.is_empty() { 400 } else { 201 }
    expect saved_rows() == expected
  })
}

// ## Entries that have never been in type

test "a volume isn't ready until each of its manuscript's entries has been in a proof" {
  with_volume([deming, wenfu, wenhua], (_, press) => {
    _ = send_pages(press, 1, [deming])
    expect not is_ready() and unproofed() == 2
    if each(true, false) {
      _ = send_pages(press, 2, [deming, wenfu])
      expect not is_ready() and unproofed() == 1
      _ = send_pages(press, 3, [wenhua])
      expect is_ready() and unproofed() == 0
    } else {
      _ = send_proof(press, 2, [deming, wenfu])
      expect not is_ready() and unproofed() == 0 and changed_entries() == "12-3"
    }
  })
}

type Listing = whole | partial(Four) | partial_of_two(Four) | out_of_turn(Four)
type Listings = List<Listing> where it.size <= 8

// The manuscript has an empty entry, and lacks the last one that a proof can list.
test "a volume counts its own entries that no proof has listed, and waits for just those" (
  listings: Listings,
) {
  set_time_limit(5m)
  pages: List<Str> = [deming, wenfu, "12-3=", "12-4="]
  with_volume(pages[..3], (_, press) => {
    expect post_volume("卷二", pages[..3]).int_at("id") == 2
    var unseen = Set.of([0, 1, 2]), round = 1
    for listing in listings {
      listed: List<Int> = match listing {
        :whole => [0, 1, 2]
        :partial(key) => [Int(key)]
        :partial_of_two(key) => [Int(key), (key + 1) % 4]
        :out_of_turn(key) => {
          expect send_pages(press, round + 1, [pages[key]]).status() == 409
          continue
        }
      }

      sent = if listing == :whole {
        send_proof(press, round, pages[..2])
      } else {
        send_pages(press, round, listed.map(key => pages[key]))
      }

      expect sent.status() == 201
      (unseen, round) = (unseen.difference(Set.of(listed)), round + 1)
      expect is_ready() == unseen.is_empty() and unproofed() == unseen.size
    }

    expect unproofed() == unseen.size and unproofed(2) == 3
  })
}

test "a request in an unproofed entry is charged for the round that lists that entry" {
  with_volume([deming, wenfu], (east, press) => {
    _ = send_pages(press, 1, [deming])
    id = ask_wife(east)
    expect unproofed() == 1 and billed(1, [id]) == "not_worked_in 0.00 5.00"
    _ = send_pages(press, 2, [wenfu_revised])
    expect statuses() == "done" and is_ready() and billed(2, [id]) == "alteration 5.00 0.00"
  })
}

test "an entry that a request adds isn't one of the manuscript's" {
  with_volume([deming, wenfu], (east, press) => {
    expect ask(east, "12-3", "", "文华，葬东山。").status() == 201 and unproofed() == 2
    _ = send_pages(press, 1, [wenhua])
    expect statuses() == "done" and not is_ready() and unproofed() == 2
  })
}

// ## Against the model

const bystander: Str = "2=文华"

// Entry "1" of volume 1. Its other entry is always printed as it's agreed.
data Served { east: TestClient, press: TestClient, bills: Int = 0 }

data ShownCorrection is Json { id: Int, status: Status, reopened: Bool, payer: Payer }
data ShownLine is Json { payer: Payer }

Served is Subject {
  fn request(edit self, request: Request) -> Int {
    ask(@east, "1", request.old_wording, request.replacement).int_at("id")
  }

  fn take_proof(edit self, text: Str, round: Int, is_partial: Bool) {
    sent = if is_partial {
      send_pages(@press, round, ["1={text}"])
    } else {
      send_proof(@press, round, ["1={text}", bystander])
    }

    expect sent.status() == 201
  }

  fn take_proof_of_another(edit self, round: Int) {
    expect totals(send_pages(@press, round, [bystander])) == [0, 0, 0, 0, 0]
  }

  fn uphold(edit self, id: Int) { expect upheld(id) != "waiting" }

  fn reject(edit self, id: Int) {
    expect editor().post("/corrections/{id}/reject", "").text_at("status") == "rejected"
  }

  fn keep(edit self, ids: [Int]) -> Text { rule(editor(), ids).text_at("code") }

  fn reword(edit self, ids: [Int], request: Request) -> Int {
    reword(editor(), ids, "{request.old_wording}>{request.replacement}").int_at("new_correction")
  }

  fn accept(edit self, change: Change) {
    body = "\{\"entry\":\"1\",\"change\":{json.encode(change)}}"
    expect editor().post("/volumes/1/changes/accept", body).status() == 200
  }

  fn bill(edit self, round: Int, ids: [Int]) -> List<Payer> {
    @bills += 1
    added = bill(@press, "{@bills}", round, ids, "1")
    payers = read_list<ShownLine>(added, "lines").map(line => line.payer)
    expect added.json_at("clan_total") == "{payers.count(payer => payer == :clan)}.00"
    expect added.json_at("printer_total") == "{payers.count(payer => payer == :printer)}.00"
    payers
  }

  fn corrections(self) -> List<Seen> {
    read_list<ShownCorrection>(@east.get("/volumes/1/corrections"), "items")
      .filter(each => each.status is not :rejected | :superseded)
      .map(each => Seen {
        id: each.id,
        status: each.status,
        is_reopened: each.reopened,
        payer: each.payer,
      })
  }

  fn changes(self) -> List<Change> {
    listed = @east.get("/volumes/1/changes")
    if listed.int_at("items.size") == 0 { [] } else { read_list<Change>(listed, "items.0.changes") }
  }

  fn agreed(self) -> Text { @east.get("/volumes/1/entries").text_at("items.0.agreed") }

  fn is_ready(self) -> Bool { is_ready() }
}

type Steps = List<Step> where it.size <= 40

test "the server agrees with the model" (steps: Steps) {
  set_time_limit(5m)
  var model = Model.new()
  with_volume(["1={model.printed()}", bystander], (east, press) => {
    var served = Served { east, press }
    model.compare(edit served, steps)
  })
}

// ## Every route

// Takes a volume of its own through each kind of request.
fn set_up_committee(name: Str) -> Customer {
  chief = add_account("{name} editor", "editor")
  (branch, press) = (add_account("{name} branch", "branch"), add_account("{name} press", "printer"))
  entries = entries_json(["1=王明生于光绪三年", "2=生于光绪三年"])
  volume = "/volumes/{chief.post("/volumes", "\{\"title\":\"{name}\",\"entries\":{entries}}").int_at("id")}"

  ids = ["鸣", "铭", "名", "民"].map(to => {
    body = json.object().put("entry", "1").put("old_wording", "明").put("replacement", to)
    branch.post("{volume}/corrections", body.finish()).int_at("id")
  })

  kept = ["生于光绪五年", "生于同治三年"].map(to => {
    body = json.object().put("entry", "2").put("old_wording", "生于光绪三年").put("replacement", to)
    branch.post("{volume}/corrections", body.finish()).int_at("id")
  })

  _ = chief.post(
    "{volume}/rulings",
    json.object().put("corrections", kept).put("note", "注").finish(),
  )
  _ = chief.post("/corrections/{ids[3]}/reject", "")
  _ = chief.post("/corrections/{ids[0]}/uphold", "")
  _ = press.post("{volume}/proofs", `{"round":1,"entries":[{"key":"1","text":"玉鸣生於光绪三年"}]}`)
  _ = chief.post(
    "{volume}/changes/accept",
    `{"entry":"1","change":{"at":3,"agreed":"于","printed":"於"}}`,
  )
  _ = press.post(
    "{volume}/bills",
    "\{\"number\":\"A\",\"round\":1,\"lines\":[\{\"correction_id\":{ids[0]},\"amount\":2}]}",
  )
  Customer {
    people: [chief, copy branch, copy press],
    refused: [
      (branch, "POST DELETE /* except /volumes/:id/corrections"),
      (copy branch, "GET /accounts /bills/* /volumes/:id/bills"),
      (press, "POST DELETE /* except /volumes/:id/proofs /volumes/:id/bills"),
      (copy press, "GET /accounts"),
    ],
  }
}

// Replacing a token would sign the set-up's people out.
const token_route: Str = "/accounts/:id/token"

// This finds each route by itself, so a new write is closed to branches and the printer by default.
test "each route refuses the roles that it isn't for" {
  set_time_limit(5m)
  access_test.run(with_server, set_up_committee, [:shared("/*"), :untested(token_route)])
}

test "no sequence of requests makes the server fail" (seed: request_search.Seed) {
  set_time_limit(5m)
  request_search.run(with_server, seed, set_up_committee)
}
