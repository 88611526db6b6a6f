// The helpers for running the real server beside an empty database, on a simulated network and
// clock, and the tests that cover all of it. Each rule's own tests are in tests/.
import json { Json }
import keys { FakeKeys }
import sql
import server/access_test { Customer }
import server/db { Schema }
import server/request_search
import server/scenarios { Reply, TestClient, anonymous, as_user }
import server/test_db
import ./cause { Payer }
import ./collation { Change }
import ./correction { Request, Status, request_of }
import ./model { Model, Seen, Step, Subject }

with scenarios
with Keys, KeyChecks = test_keys()

const admin_token: Str = "the admin's token for tests"

// The test database accepts any client, so its password is empty.
pub fn test_keys() -> FakeKeys {
  FakeKeys.with_keys([("DATABASE_URL", "".bytes), ("ADMIN_TOKEN", admin_token.bytes)])
}

// Runs the server on a database that has had these migrations, and then these rows put in it.
pub fn with_saved(steps: [db.Step], inserts: [Sql], scene: fn()) {
  test_db.run(main, steps, inserts: inserts, scene)
}

fn with_server(scene: fn()) { with_saved(database.Migrations.steps, [], scene) }

fn with_token(name: Str, token: Str) -> TestClient {
  as_user(name).with_header("authorization", "Bearer {token}")
}

pub fn editor() -> TestClient { with_token("admin", admin_token) }

pub fn add_account(name: Str, role: Str) -> TestClient {
  id = editor()
    .post("/accounts", json.object().put("name", name).put("role", role).finish())
    .int_at("id")
  with_token(name, editor().post("/accounts/{id}/token", "").text_at("token"))
}

// ## Reading a reply

pub fn is_refused(reply: Reply, status: Int, code: Str) -> Bool {
  reply.status() == status and reply.text_at("code") == code
}

// The text of one field in each item of a list.
pub fn column(reply: Reply, list: Str, field: Str) -> Text {
  List.filled_by(reply.int_at("{list}.size"), at => reply.text_at("{list}.{at}.{field}")).join(" ")
}

pub fn read_list<T: Json + Owned>(reply: Reply, list: Str) -> List<T> {
  json.decode<List<T>>(reply.json_at(list)) catch e { panic("{e}") }
}

pub fn totals(summary: Reply) -> List<Int> {
  ["done", "partly_done", "missed", "reopened", "unrequested_changes"].map(
    name => summary.int_at(name)
  )
}

pub fn whose(correction: Reply) -> Text {
  "{correction.text_at("cause")} {correction.text_at("payer")}"
}

pub const the_printers: Str = "printer_error printer"
pub const the_clans: Str = "alteration clan"

// A bill's reasons, the clan's total and the printer's.
pub fn charges_on(added: Reply) -> Text {
  totals_due = ["clan_total", "printer_total"].map(name => added.json_at(name))
  "{column(added, "lines", "reason")} {totals_due.join(" ")}"
}

// ## Calls to volume 1

// Each entry is written "key=text".
fn entries_json(entries: [Str]) -> Text {
  objects = entries.map(written => {
    (key, text) = written.cut('=')
    json.object().put("key", key).put("text", text else panic("an entry has an =")).finish()
  })

  "[{objects.join(",")}]"
}

pub fn post_volume(title: Str, entries: [Str]) -> Reply {
  editor().post("/volumes", "\{\"title\":{json.quote(title)},\"entries\":{entries_json(entries)}}")
}

// Volume 1 has these entries, and the scene gets a branch and a printer.
pub fn with_volume(entries: [Str], scene: fn(TestClient, TestClient)) {
  with_server(() => {
    expect post_volume("卷一", entries).status() == 201
    scene(add_account("east", "branch"), add_account("press", "printer"))
  })
}

pub fn ask(client: TestClient, key: Str, old_wording: Str, replacement: Str) -> Reply {
  body =
    json.object().put("entry", key).put("old_wording", old_wording).put("replacement", replacement)
  client.post("/volumes/1/corrections", body.finish())
}

pub fn send_proof(client: TestClient, round: Int, entries: [Str]) -> Reply {
  client.post("/volumes/1/proofs", "\{\"round\":{round},\"entries\":{entries_json(entries)}}")
}

// `partial` is that field's JSON.
pub fn send_pages(client: TestClient, round: Int, entries: [Str], partial: Str = "true") -> Reply {
  client.post(
    "/volumes/1/proofs",
    "\{\"round\":{round},\"partial\":{partial},\"entries\":{entries_json(entries)}}",
  )
}

// Accepts the first change that's listed.
pub fn accept_first(client: TestClient) -> Reply {
  listed = editor().get("/volumes/1/changes")
  body = "\{\"entry\":{listed.json_at("items.0.entry")},\"change\":{listed.json_at("items.0.changes.0")}}"
  client.post("/volumes/1/changes/accept", body)
}

pub fn upheld(id: Int) -> Text {
  editor().post("/corrections/{id}/uphold", "").text_at("status")
}

pub fn rule(client: TestClient, ids: [Int]) -> Reply {
  body = json.object().put("corrections", ids.map(id => id)).put("note", "两房都对")
  client.post("/volumes/1/rulings", body.finish())
}

pub fn reword(client: TestClient, ids: [Int], written: Str, note: Str = "两条都收") -> Reply {
  Request { old_wording, replacement } = request_of(written)
  body = json.object()
    .put("corrections", ids.map(id => id))
    .put("note", note)
    .put("old_wording", old_wording)
    .put("replacement", replacement)
  client.post("/volumes/1/rulings", body.finish())
}

// Bills the same amount for each correction.
pub fn bill(
  client: TestClient,
  number: Str,
  round: Int,
  ids: [Int],
  amount: Str = "2.50",
) -> Reply {
  lines = ids.map(id => "\{\"correction_id\":{id},\"amount\":{amount}}").join(",")
  client.post(
    "/volumes/1/bills",
    "\{\"number\":\"{number}\",\"round\":{round},\"lines\":[{lines}]}",
  )
}

// Bills 5 for each correction.
pub fn billed(round: Int, ids: [Int]) -> Text {
  charges_on(bill(editor(), "{round}", round, ids, "5"))
}

// ## What volume 1 shows

pub fn statuses() -> Text {
  column(editor().get("/volumes/1/corrections"), "items", "status")
}

pub fn status_of(id: Int) -> Text { editor().get("/corrections/{id}").text_at("status") }

pub fn shown(id: Int, field: Str) -> Text { editor().get("/corrections/{id}").json_at(field) }

pub fn agreed_text() -> Text { editor().get("/volumes/1/entries").text_at("items.0.agreed") }

pub fn changed_entries() -> Text { column(editor().get("/volumes/1/changes"), "items", "entry") }

pub fn is_ready() -> Bool { editor().get("/volumes/1").json_at("ready") == "true" }

pub fn unproofed(volume: Int = 1) -> Int {
  editor().get("/volumes/{volume}").int_at("unproofed_entries")
}

// ## A volume whose one entry is "12-3"

pub const couple: Str = "德明，配李氏。"

pub const sons: Str = "生子三：文富、文贵、文华。"
pub const two_sons: Str = "生子三：文富、文华。"
pub const wives: Str = "配李氏，继配王氏，葬东山。"

pub const full_entry: Str = "德明，生于光绪三年，配李氏，葬东山。"
pub const with_year: Str = "德明，生于光绪五年，配李氏，葬东山。"
pub const with_wife: Str = "德明，生于光绪三年，配季氏，葬东山。"

pub fn send_entry(round: Int, text: Str) {
  expect send_proof(editor(), round, ["12-3={text}"]).status() == 201
}

pub fn request(old_wording: Str, replacement: Str) -> Reply {
  ask(editor(), "12-3", old_wording, replacement)
}

pub fn ask_as(client: TestClient, written: Str) -> Int {
  Request { old_wording, replacement } = request_of(written)
  ask(client, "12-3", old_wording, replacement).int_at("id")
}

pub fn with_first_proof(manuscript: Str, first_proof: Str, scene: fn()) {
  with_volume(["12-3={manuscript}"], (_, _) => {
    send_entry(1, first_proof)
    scene()
  })
}

// Each is an entry's key, the old wording and the replacement.
type Rival = (Str, Str, Str)

pub const daughter: Rival = ("12-3", "李氏。", "李氏。女一：淑英。")
pub const burial: Rival = ("12-3", "李氏。", "李氏。葬东山。")

// Makes the requests after round 1, in each possible order. The scene gets their ids as they're
// listed here.
pub fn with_rivals(manuscript: Str, rivals: [Rival], scene: fn(TestClient, List<Int>)) {
  var order = List<Int>()
  for at in 0..rivals.size { order.insert(each(0..=at), at) }
  with_volume([manuscript], (east, press) => {
    _ = send_proof(press, 1, [manuscript])
    var ids = List.filled(rivals.size, 0)
    for at in order {
      (key, old_wording, replacement) = rivals[at]
      ids[at] = ask(east, key, old_wording, replacement).int_at("id")
    }

    scene(press, ids)
  })
}

// After round 1, account 2 requests A and account 4 requests B, in either order. The scene gets the
// first of those branches, and the two ids.
pub fn with_two_sides(
  manuscript: Str,
  first_proof: Str,
  a: Str,
  b: Str,
  scene: fn(TestClient, Int, Int),
) {
  with_volume(["12-3={manuscript}"], (east, _) => {
    west = add_account("west", "branch")
    send_entry(1, first_proof)
    if each(true, false) { return scene(east, ask_as(east, a), ask_as(west, b)) }
    b_id = ask_as(west, b)
    scene(east, ask_as(east, a), b_id)
  })
}

pub fn with_whole_lines(scene: fn(TestClient, Int, Int)) {
  with_two_sides(
    full_entry,
    full_entry,
    "{full_entry}>{with_year}",
    "{full_entry}>{with_wife}",
    scene,
  )
}

// ## A volume of several entries

pub const deming: Str = "12-1=德明，生于光绪三年。"
pub const wenfu: Str = "12-2=文富，配李氏。"
pub const wenfu_revised: Str = "12-2=文富，配季氏。"
pub const wenhua: Str = "12-3=文华，葬东山。"

pub fn ask_wife(client: TestClient) -> Int { ask(client, "12-2", "李氏", "季氏").int_at("id") }

// ## Accounts and volumes

test "only editors hand out tokens, and a new token ends the last one" {
  with_server(() => {
    (east, second_editor) = (add_account("east", "branch"), add_account("wen", "editor"))
    expect anonymous().get("/accounts").status() == 401
    expect east.post("/accounts/3/token", "").status() == 403
    expect second_editor.get("/accounts").text_at("items.1.name") == "east"
    expect editor().post("/accounts/3/token", "").status() == 201
    expect second_editor.get("/accounts").status() == 401
    expect is_refused(
      editor().post("/accounts", `{"name":"east","role":"branch"}`),
      409,
      "name_taken",
    )
  })
}

test "an editor adds a volume with its manuscript, which everyone can read" {
  with_server(() => {
    east = add_account("east", "branch")
    expect post_volume("卷一", ["1-2=王德", "1-1=王明\u{FA19}"]).status() == 201
    expect east.get("/volumes").text_at("items.0.title") == "卷一"
    expect east.get("/volumes/1").int_at("round") == 0
    expect east.get("/volumes/1/entries").text_at("items.0.printed") == "王明\u{FA19}"
    expect east.get("/volumes/1/entries?key=1-2").text_at("items.0.agreed") == "王德"
    expect east.get(each("/volumes/2", "/volumes/2/entries")).status() == 404
    expect east.post("/volumes", `{"title":"卷二","entries":[]}`).status() == 403
  })
}

test "a volume needs a title of its own, and entries that differ in their keys" {
  with_server(() => {
    expect post_volume("卷一", ["1=王明"]).status() == 201
    expect is_refused(post_volume("卷一", ["1=王明"]), 409, "title_taken")
    expect post_volume("卷二", ["1=王明", "1=王德"]).status() == 400
    expect post_volume("卷二", []).status() == 400
    expect post_volume("卷二", ["1={"王".repeat(4_001)}"]).status() == 400
    expect editor().get("/volumes").int_at("items.size") == 1
  })
}

// ## Against the model

const bystander: Str = "2=文华"

data ShownCorrection is Json { id: Int, status: Status, reopened: Bool, payer: Payer }
data ShownLine is Json { payer: Payer }

// Entry "1" of volume 1. Its other entry is always printed as it's agreed.
data Served { east: TestClient, press: TestClient, bills: Int = 0 }

Served is Subject {
  fn request(edit self, request: Request) -> Int {
    ask(@east, "1", request.old_wording, request.replacement).int_at("id")
  }

  fn take_proof(edit self, text: Str, round: Int, is_partial: Bool) {
    sent = if is_partial {
      send_pages(@press, round, ["1={text}"])
    } else {
      send_proof(@press, round, ["1={text}", bystander])
    }

    expect sent.status() == 201
  }

  fn take_proof_of_another(edit self, round: Int) {
    expect totals(send_pages(@press, round, [bystander])) == [0, 0, 0, 0, 0]
  }

  fn uphold(edit self, id: Int) { expect upheld(id) != "waiting" }

  fn reject(edit self, id: Int) {
    expect editor().post("/corrections/{id}/reject", "").text_at("status") == "rejected"
  }

  fn keep(edit self, ids: [Int]) -> Text { rule(editor(), ids).text_at("code") }

  fn reword(edit self, ids: [Int], request: Request) -> Int {
    reword(editor(), ids, "{request.old_wording}>{request.replacement}").int_at("new_correction")
  }

  fn accept(edit self, change: Change) {
    body = "\{\"entry\":\"1\",\"change\":{json.encode(change)}}"
    expect editor().post("/volumes/1/changes/accept", body).status() == 200
  }

  fn bill(edit self, round: Int, ids: [Int]) -> List<Payer> {
    @bills += 1
    added = bill(@press, "{@bills}", round, ids, "1")
    payers = read_list<ShownLine>(added, "lines").map(line => line.payer)
    expect added.json_at("clan_total") == "{payers.count(payer => payer == :clan)}.00"
    expect added.json_at("printer_total") == "{payers.count(payer => payer == :printer)}.00"
    payers
  }

  fn corrections(self) -> List<Seen> {
    read_list<ShownCorrection>(@east.get("/volumes/1/corrections"), "items")
      .filter(each => each.status is not :rejected | :superseded)
      .map(each => Seen {
        id: each.id,
        status: each.status,
        is_reopened: each.reopened,
        payer: each.payer,
      })
  }

  fn changes(self) -> List<Change> {
    listed = @east.get("/volumes/1/changes")
    if listed.int_at("items.size") == 0 { [] } else { read_list<Change>(listed, "items.0.changes") }
  }

  fn agreed(self) -> Text { @east.get("/volumes/1/entries").text_at("items.0.agreed") }

  fn is_ready(self) -> Bool { is_ready() }
}

type Steps = List<Step> where it.size <= 40

test "the server agrees with the model" (steps: Steps) {
  set_time_limit(5m)
  var model = Model.new()
  with_volume(["1={model.printed()}", bystander], (east, press) => {
    var served = Served { east, press }
    model.compare(edit served, steps)
  })
}

// ## Every route

// Takes a volume of its own through each kind of request.
fn set_up_committee(name: Str) -> Customer {
  chief = add_account("{name} editor", "editor")
  (branch, press) = (add_account("{name} branch", "branch"), add_account("{name} press", "printer"))
  entries = entries_json(["1=王明生于光绪三年", "2=生于光绪三年"])
  volume = "/volumes/{chief.post("/volumes", "\{\"title\":\"{name}\",\"entries\":{entries}}").int_at("id")}"

  ids = ["鸣", "铭", "名", "民"].map(to => {
    body = json.object().put("entry", "1").put("old_wording", "明").put("replacement", to)
    branch.post("{volume}/corrections", body.finish()).int_at("id")
  })

  kept = ["生于光绪五年", "生于同治三年"].map(to => {
    body = json.object().put("entry", "2").put("old_wording", "生于光绪三年").put("replacement", to)
    branch.post("{volume}/corrections", body.finish()).int_at("id")
  })

  _ = chief.post(
    "{volume}/rulings",
    json.object().put("corrections", kept).put("note", "注").finish(),
  )
  _ = chief.post("/corrections/{ids[3]}/reject", "")
  _ = chief.post("/corrections/{ids[0]}/uphold", "")
  _ = press.post("{volume}/proofs", `{"round":1,"entries":[{"key":"1","text":"玉鸣生於光绪三年"}]}`)
  _ = chief.post(
    "{volume}/changes/accept",
    `{"entry":"1","change":{"at":3,"agreed":"于","printed":"於"}}`,
  )
  _ = press.post(
    "{volume}/bills",
    "\{\"number\":\"A\",\"round\":1,\"lines\":[\{\"correction_id\":{ids[0]},\"amount\":2}]}",
  )
  Customer {
    people: [chief, copy branch, copy press],
    refused: [
      (branch, "POST DELETE /* except /volumes/:id/corrections"),
      (copy branch, "GET /accounts /bills/* /volumes/:id/bills"),
      (press, "POST DELETE /* except /volumes/:id/proofs /volumes/:id/bills"),
      (copy press, "GET /accounts"),
    ],
  }
}

// Replacing a token would sign the set-up's people out.
const token_route: Str = "/accounts/:id/token"

// This finds each route by itself, so a new write is closed to branches and the printer by default.
test "each route refuses the roles that it isn't for" {
  set_time_limit(5m)
  access_test.run(with_server, set_up_committee, [:shared("/*"), :untested(token_route)])
}

test "no sequence of requests makes the server fail" (seed: request_search.Seed) {
  set_time_limit(5m)
  request_search.run(with_server, seed, set_up_committee)
}
