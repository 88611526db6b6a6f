// These tests run the real server beside an empty database, on a simulated network and clock.
import json
import keys { FakeKeys }
import server/db { Schema }
import server/scenarios { Reply, TestClient, anonymous, as_user }
import server/test_db

with scenarios

const admin_token: Str = "the admin's token for tests"

// The test database accepts any client, so its password is empty.
with Keys, KeyChecks =
  FakeKeys.with_keys([("DATABASE_URL", "".bytes), ("ADMIN_TOKEN", admin_token.bytes)])

fn with_server(scene: fn()) { test_db.run(main, database.Migrations.steps, scene) }

fn with_token(name: Str, token: Str) -> TestClient {
  as_user(name).with_header("authorization", "Bearer {token}")
}

fn editor() -> TestClient { with_token("admin", admin_token) }

fn add_account(name: Str, role: Str) -> TestClient {
  id = editor()
    .post("/accounts", json.object().put("name", name).put("role", role).finish())
    .int_at("id")
  with_token(name, editor().post("/accounts/{id}/token", "").text_at("token"))
}

fn is_refused(reply: Reply, status: Int, code: Str) -> Bool {
  reply.status() == status and reply.text_at("code") == code
}

// ## Accounts

test "only editors hand out tokens, and a new token ends the last one" {
  with_server(() => {
    (east, second_editor) = (add_account("east", "branch"), add_account("wen", "editor"))
    expect anonymous().get("/accounts").status() == 401
    expect east.post("/accounts/3/token", "").status() == 403
    expect second_editor.get("/accounts").text_at("items.1.name") == "east"
    expect editor().post("/accounts/3/token", "").status() == 201
    expect second_editor.get("/accounts").status() == 401
    expect is_refused(
      editor().post("/accounts", `{"name":"east","role":"branch"}`),
      409,
      "name_taken",
    )
  })
}
