// These tests run the real server beside an empty database, on a simulated network and clock.
import json
import keys { FakeKeys }
import tasks
import server/db { Schema }
import server/scenarios { Reply, TestClient, anonymous, as_user }
import server/test_db

with scenarios

const admin_token: Str = "the admin's token for tests"

// The test database accepts any client, so its password is empty.
with Keys, KeyChecks =
  FakeKeys.with_keys([("DATABASE_URL", "".bytes), ("ADMIN_TOKEN", admin_token.bytes)])

fn with_server(scene: fn()) { test_db.run(main, database.Migrations.steps, scene) }

fn with_token(name: Str, token: Str) -> TestClient {
  as_user(name).with_header("authorization", "Bearer {token}")
}

fn editor() -> TestClient { with_token("admin", admin_token) }

fn add_account(name: Str, role: Str) -> TestClient {
  id = editor()
    .post("/accounts", json.object().put("name", name).put("role", role).finish())
    .int_at("id")
  with_token(name, editor().post("/accounts/{id}/token", "").text_at("token"))
}

fn is_refused(reply: Reply, status: Int, code: Str) -> Bool {
  reply.status() == status and reply.text_at("code") == code
}

// ## Accounts

test "only editors hand out tokens, and a new token ends the last one" {
  with_server(() => {
    (east, second_editor) = (add_account("east", "branch"), add_account("wen", "editor"))
    expect anonymous().get("/accounts").status() == 401
    expect east.post("/accounts/3/token", "").status() == 403
    expect second_editor.get("/accounts").text_at("items.1.name") == "east"
    expect editor().post("/accounts/3/token", "").status() == 201
    expect second_editor.get("/accounts").status() == 401
    expect is_refused(
      editor().post("/accounts", `{"name":"east","role":"branch"}`),
      409,
      "name_taken",
    )
  })
}

// ## Volumes

// Each entry is written "key=text".
fn entries_json(entries: [Str]) -> Text {
  objects = entries.map(written => {
    (key, text) = written.cut('=')
    json.object().put("key", key).put("text", text else panic("an entry has an =")).finish()
  })

  "[{objects.join(",")}]"
}

fn post_volume(title: Str, entries: [Str]) -> Reply {
  editor().post("/volumes", "\{\"title\":{json.quote(title)},\"entries\":{entries_json(entries)}}")
}

test "an editor adds a volume with its manuscript, which everyone can read" {
  with_server(() => {
    east = add_account("east", "branch")
    expect post_volume("卷一", ["1-2=王德", "1-1=王明\u{FA19}"]).status() == 201
    expect east.get("/volumes").text_at("items.0.title") == "卷一"
    expect east.get("/volumes/1").int_at("round") == 0
    expect east.get("/volumes/1/entries").text_at("items.0.printed") == "王明\u{FA19}"
    expect east.get("/volumes/1/entries?key=1-2").text_at("items.0.agreed") == "王德"
    expect east.get(each("/volumes/2", "/volumes/2/entries")).status() == 404
    expect east.post("/volumes", `{"title":"卷二","entries":[]}`).status() == 403
  })
}

test "a volume needs a title of its own, and entries that differ in their keys" {
  with_server(() => {
    expect post_volume("卷一", ["1=王明"]).status() == 201
    expect is_refused(post_volume("卷一", ["1=王明"]), 409, "title_taken")
    expect post_volume("卷二", ["1=王明", "1=王德"]).status() == 400
    expect post_volume("卷二", []).status() == 400
    expect post_volume("卷二", ["1={"王".repeat(4_001)}"]).status() == 400
    expect editor().get("/volumes").int_at("items.size") == 1
  })
}

// ## Corrections

fn ask(client: TestClient, key: Str, old_wording: Str, replacement: Str) -> Reply {
  body =
    json.object().put("entry", key).put("old_wording", old_wording).put("replacement", replacement)
  client.post("/volumes/1/corrections", body.finish())
}

// The text of one field in each item of a list.
fn column(reply: Reply, list: Str, field: Str) -> Text {
  List.filled_by(reply.int_at("{list}.size"), at => reply.text_at("{list}.{at}.{field}")).join(" ")
}

fn statuses() -> Text {
  column(editor().get("/volumes/1/corrections"), "items", "status")
}

// Volume 1 has these entries, and the scene gets a branch and a printer.
fn with_volume(entries: [Str], scene: fn(TestClient, TestClient)) {
  with_server(() => {
    expect post_volume("卷一", entries).status() == 201
    scene(add_account("east", "branch"), add_account("press", "printer"))
  })
}

test "a branch requests a correction, and the printer can only read it" {
  with_volume(["1=王明，子王明德"], (east, press) => {
    expect ask(press, "1", "德", "得").status() == 403
    added = ask(east, "1", "德", "得")
    expect added.status() == 201 and added.int_at("requested_by") == 2
    expect press.get("/corrections/{added.int_at("id")}").body == added.body
    expect press.get("/volumes/1/corrections?open=true").text_at("items.0.replacement") == "得"

    repeat = ask(editor(), "1", "明德", "明得")
    expect repeat.status() == 200 and repeat.body == added.body

    expect is_refused(ask(east, "1", "王明", "王鸣"), 409, "wording_ambiguous")
    expect is_refused(ask(east, "2", "王明", "王鸣"), 409, "wording_not_found")
    expect is_refused(ask(east, "1", "子", "子"), 400, "no_change")
    expect ask(east, "2", "", "王新").status() == 201
    expect statuses() == "pending pending"
  })
}

test "conflicting requests that come at once both wait, out of the printer's list" {
  with_volume(["1=王明"], (east, press) => {
    (branches, names) = ([east, add_account("west", "branch")], ["鸣", "铭"])
    expect tasks.map_index(2, at => ask(branches[at], "1", "明", names[at]).status()) == [201, 201]
    expect statuses() == "waiting waiting"
    expect east.get("/corrections/1").json_at("conflicts_with") == "[2]"
    expect press.get("/volumes/1/corrections?open=true").int_at("items.size") == 0
    expect east.get("/volumes/1/corrections?status=waiting&entry=1").int_at("items.size") == 2
  })
}
