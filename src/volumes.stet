// The routes for volumes and their entries.
import error
import json { Json }
import sql { Row }
import server/db { Page, Tx }
import server/http { Created, SignedIn }
import server/owned
import server/verbs { Verbs }
import ./access { Editor }
import ./book { Revision, VolumeText }
import ./correction { Round }
import ./entry { Entry }

pub fn add_routes(edit router: http.Router<Text>) {
  router.with(book.whole_volume, group => group.change("POST /volumes", add_volume))
  router.query("GET /volumes", list_volumes)
  router.query("GET /volumes/:id", show_volume)
  router.query("GET /volumes/:id/entries", list_entries)
}

// Reads a list's `after` and `limit` from the query string.
pub type Paging = owned.Wanted<100>

type Title = Text where 1 <= it.char_count() <= 200
data NewVolume is Json { title: Title, entries: VolumeText }
data Volume is Json, Row { id: Int, title: Text, round: Round }

// Fails with 404 if there's no such volume.
pub fn must_exist(edit tx: Tx, id: Int) {
  _ = error.found(tx.one<Int>("select id from {access.volumes()} where id = {id}"))
}

fn add_volume(editor: Editor, edit tx: Tx, new: NewVolume) -> Created<Volume> {
  added = tx.execute_one<Volume>("""
    insert into {access.volumes_to_add(editor)} (title) values ({new.title})
    on conflict (title) do nothing returning *
    """)
    else fail error.conflict("a volume has that title", code: "title_taken")

  revisions =
    new.entries.map(each => Revision { key: each.key, before: Entry(""), after: Entry(each.text) })
  book.save(edit tx, access.lock_volume(edit tx, added.id), revisions)
  Created(added)
}

fn list_volumes(_: SignedIn<Text>, edit tx: Tx, paging: Paging) -> Page<Volume> {
  tx.page<Volume>(access.volumes(), "id", paging.page())
}

fn show_volume(_: SignedIn<Text>, edit tx: Tx, id: Int) -> Volume {
  error.found(tx.find<Volume>(access.volumes(), id))
}

data EntryFilter is http.Query { key: Text? = none }
data EntryView is Json, Row { key: Text, agreed: Text, printed: Text }

fn list_entries(
  _: SignedIn<Text>,
  edit tx: Tx,
  id: Int,
  filter: EntryFilter,
  paging: Paging,
) -> Page<EntryView> {
  must_exist(edit tx, id)
  var rows = access.entries(id)
  if filter.key is some(key) { rows = rows.where("key = {key}") }
  tx.page<EntryView>(rows, "key", paging.page())
}
