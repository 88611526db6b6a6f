// The routes for volumes and their entries.
import error
import format
import json { Json }
import sql { Row }
import server/db { Page, Tx }
import server/http { Created, SignedIn }
import server/owned
import server/verbs { Verbs }
import ./access { Editor }
import ./book { Revision, VolumeText }
import ./correction { Round, Status }
import ./entry { Entry }

pub fn add_routes(edit router: http.Router<Text>) {
  router.with(book.whole_volume, group => group.change("POST /volumes", add_volume))
  router.query("GET /volumes", list_volumes)
  router.query("GET /volumes/:id", show_volume)
  router.query("GET /volumes/:id/entries", list_entries)
}

// Reads a list's `after` and `limit` from the query string.
pub type Paging = owned.Wanted<100>

type Title = Text where 1 <= it.char_count() <= 200
data NewVolume is Json { title: Title, entries: VolumeText }

// A volume, and what's left to do in it.
data Progress is Json, Row {
  id: Int,
  title: Text,
  round: Round,
  open_corrections: Int,
  waiting_corrections: Int,
  unrequested_changes: Int,
  differing_entries: Int,  // Those whose latest proof isn't the agreed text.
  unproofed_entries: Int,  // Those of the manuscript that no proof has listed.
}

fn progress() -> sql.Rows<Progress> {
  (entries, corrections) = (access.all_entries(), access.corrections())
  open = Status.all.filter(status => status.is_open)
  """
    select id, title, round,
      (select count(*) from {corrections}
        where volume_id = volume.id and status = any({open})) as open_corrections,
      (select count(*) from {corrections}
        where volume_id = volume.id and status = {Status.waiting}) as waiting_corrections,
      (select coalesce(sum(unrequested_changes), 0)::bigint from {entries}
        where volume_id = volume.id and unrequested_changes > 0) as unrequested_changes,
      (select count(*) from {entries}
        where volume_id = volume.id and agreed <> printed) as differing_entries,
      (select count(*) from {access.unproofed_entries()}
        where volume_id = volume.id) as unproofed_entries
    from {access.volumes()}
    """
}

// So a new status can't slip past those counts.
claim every status: Status {
  status.is_open or status is :waiting | :done or not status.is_followed()
}

// This compares the texts themselves, so it doesn't depend on how their differences were found.
fn Progress.is_ready(self) -> Bool {
  @round >= 1
    and @unproofed_entries == 0
    and @differing_entries == 0
    and @open_corrections == 0
    and @waiting_corrections == 0
}

data Volume is Json { progress: format.Flat<Progress>, ready: Bool }

fn Progress.view(self) -> Volume {
  // A volume doesn't go to press unproofed, or with anything wrong or undecided in it.
  claim if result.ready {
    @round > 0
      and @unproofed_entries == 0
      and every left in [@differing_entries, @open_corrections, @waiting_corrections] { left == 0 }
  }

  // Nothing else holds it back.
  claim result.ready
    or @round == 0
    or @unproofed_entries != 0
    or any left in [@differing_entries, @open_corrections, @waiting_corrections] { left != 0 }

  Volume { progress: format.Flat(self), ready: @is_ready() }
}

fn find(edit tx: Tx, id: Int) -> Volume { error.found(tx.find<Progress>(progress(), id)).view() }

// Fails with 404 if there's no such volume.
pub fn must_exist(edit tx: Tx, id: Int) {
  _ = error.found(tx.one<Int>("select id from {access.volumes()} where id = {id}"))
}

data UnproofedRow is Row { volume_id: Int, key: Text }

fn add_volume(editor: Editor, edit tx: Tx, new: NewVolume) -> Created<Volume> {
  id = tx.execute_one<Int>("""
    insert into {access.volumes_to_add(editor)} (title) values ({new.title})
    on conflict (title) do nothing returning id
    """)
    else fail error.conflict("a volume has that title", code: "title_taken")

  revisions =
    new.entries.map(each => Revision { key: each.key, before: Entry(""), after: Entry(each.text) })
  volume = access.lock_volume(edit tx, id)
  book.save(edit tx, volume, revisions)
  _ = tx.insert_all(
    access.unproofed_to_change(volume),
    new.entries.map(each => UnproofedRow { volume_id: id, key: each.key }),
  )
  Created(find(edit tx, id))
}

fn list_volumes(_: SignedIn<Text>, edit tx: Tx, paging: Paging) -> Page<Volume> {
  page = tx.page<Progress>(progress(), "id", paging.page())
  Page { items: page.items.map(each => each.view()), next: page.next }
}

fn show_volume(_: SignedIn<Text>, edit tx: Tx, id: Int) -> Volume { find(edit tx, id) }

data EntryFilter is http.Query { key: Text? = none }
data EntryView is Json, Row { key: Text, agreed: Text, printed: Text }

fn list_entries(
  _: SignedIn<Text>,
  edit tx: Tx,
  id: Int,
  filter: EntryFilter,
  paging: Paging,
) -> Page<EntryView> {
  must_exist(edit tx, id)
  var rows = access.entries(id)
  if filter.key is some(key) { rows = rows.where("key = {key}") }
  tx.page<EntryView>(rows, "key", paging.page())
}
