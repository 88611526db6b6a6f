// The routes for the changes in a volume's latest proof that nobody requested.
import json { Json }
import sql { Row }
import server/db { Page, Tx }
import server/http { SignedIn }
import server/verbs { Verbs }
import ./access { Editor }
import ./book { EntryKey, Revision }
import ./cause { Payer }
import ./collation { Change }
import ./entry { Entry }
import ./volumes { Paging }

pub fn add_routes(edit router: http.Router<Text>) {
  router.with(book.comparing, group => {
    group.query("GET /volumes/:id/changes", list_changes)
    group.change("POST /volumes/:id/changes/accept", accept_change)
  })
}

// Undoing what nobody asked for is always at the printer's cost.
data EntryChanges is Json { entry: Text, printed: Text, changes: List<Change>, payer: Payer }

fn changes_in(key: Str, found: Entry) -> EntryChanges {
  EntryChanges {
    entry: key,
    printed: found.printed,
    changes: found.unrequested_changes(),
    payer: :printer,
  }
}

data Listed is Row { key: Text }

fn list_changes(_: SignedIn<Text>, edit tx: Tx, id: Int, paging: Paging) -> Page<EntryChanges> {
  volumes.must_exist(edit tx, id)
  page = tx.page<Listed>(access.entries(id).where("unrequested_changes > 0"), "key", paging.page())
  entries = book.load(edit tx, id, page.items.map(each => each.key))
  Page { items: entries.map((key, found) => changes_in(key, found)), next: page.next }
}

// The change is named in full, so that one that came in a later proof isn't accepted unseen.
data Acceptance is Json { entry: EntryKey, change: Change }

// Replies with the entry's other changes.
fn accept_change(_: Editor, edit tx: Tx, id: Int, accepted: Acceptance) -> EntryChanges {
  volume = access.lock_volume(edit tx, id)
  before = book.load_one(edit tx, id, accepted.entry)
  var after = copy before
  after.accept(accepted.change) catch refusal { fail refusal.to_error() }
  book.save(edit tx, volume, [Revision { key: accepted.entry, before, after }])
  changes_in(accepted.entry, after)
}
