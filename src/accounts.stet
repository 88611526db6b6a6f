// Editors add an account for each branch, printer and editor, and hand out their tokens.
import error
import json { Json }
import sql { Row }
import server/auth
import server/db { Page, Tx }
import server/http { Created }
import server/owned
import server/verbs { Verbs }
import ./access { Editor, Role }

pub fn add_routes(edit router: http.Router<Text>) {
  router.read("GET /accounts", list_accounts)
  router.change("POST /accounts", add_account)
  router.change("POST /accounts/:id/token", replace_token)
}

type Name = Text where 1 <= it.char_count() <= 100

data NewAccount is Json { name: Name, role: Role }
data Account is Json, Row { id: Int, name: Text, role: Role }

fn list_accounts(editor: Editor, paging: owned.Wanted<100>) -> Page<Account> {
  db.page<Account>(access.accounts(editor), "id", paging.page())
}

fn add_account(editor: Editor, edit tx: Tx, new: NewAccount) -> Created<Account> {
  added = tx.execute_one<Account>("""
    insert into {access.accounts(editor)} (name, role) values ({new.name}, {new.role})
    on conflict (name) do nothing returning *
    """)
  Created(added else fail error.conflict("an account has that name", code: "name_taken"))
}

// The account's last token stops working.
fn replace_token(editor: Editor, edit tx: Tx, id: Int) -> http.Response {
  token = auth.new_token()
  tx.must_change("update {access.accounts(editor)} set token_hash = {token.hash} where id = {id}")
  http.json_with_token(201, "token", token)
}
