// The routes for corrections.
import error
import json { Json }
import sql { Row }
import server/db { Page, Tx }
import server/http { SignedIn }
import server/row
import server/verbs { Verbs }
import ./access { ClanMember, Editor }
import ./book { EntryKey, Revision, Wording }
import ./cause { Cause, Payer }
import ./correction { Correction, Request, Round, Status }
import ./entry { Entry, Refusal }
import ./volumes { Paging }

pub fn add_routes(edit router: http.Router<Text>) {
  router.with(book.comparing, group => {
    group.change("POST /volumes/:id/corrections", request_correction)
    group.change("POST /corrections/:id/uphold", uphold)
    group.change("POST /corrections/:id/reject", reject)
  })

  router.query("GET /volumes/:id/corrections", list_corrections)
  router.query("GET /corrections/:id", show_correction)
}

pub data CorrectionRow is Row {
  volume_id: Int,
  entry: Text,
  requested_by: Int,
  correction: Correction,
  rulings: List<Int> = [],  // Those that named or made it.
}

data CorrectionView is Json {
  id: Int,
  volume_id: Int,
  entry: Text,
  requested_by: Int,
  old_wording: Text,
  replacement: Text,
  status: Status,
  reopened: Bool,
  conflicts_with: List<Int>,
  cause: Cause,
  payer: Payer,
  rulings: List<Int>,
}

fn CorrectionRow.view(self) -> CorrectionView {
  CorrectionView {
    id: @correction.id,
    volume_id: @volume_id,
    entry: @entry,
    requested_by: @requested_by,
    old_wording: @correction.request.old_wording,
    replacement: @correction.request.replacement,
    status: @correction.status,
    reopened: @correction.is_reopened(),
    conflicts_with: @correction.rivals,
    cause: @correction.cause,
    payer: @correction.cause.payer,
    rulings: @rulings,
  }
}

fn find(edit tx: Tx, id: Int) -> CorrectionRow {
  error.found(tx.find<CorrectionRow>(access.corrections(), id))
}

pub fn next_id(edit tx: Tx) -> Int {
  row.required(tx.execute_one<Int>("select nextval('correction_id_seq')"))
}

data NewCorrection is Json { entry: EntryKey, old_wording: Wording, replacement: Wording }

// The reply is 200, with the earlier correction, if one already asks for the same result.
fn request_correction(
  member: ClanMember,
  edit tx: Tx,
  id: Int,
  new: NewCorrection,
) -> http.Response {
  volume = access.lock_volume(edit tx, id)
  new_id = next_id(edit tx)
  before = book.load_one(edit tx, id, new.entry)
  var after = copy before
  request = Request { old_wording: new.old_wording, replacement: new.replacement }
  kept_id = after.request(new_id, request) catch refusal { fail refusal.to_error() }
  if kept_id != new_id {
    return http.json(200, json.encode(find(edit tx, kept_id).view()))
  }

  added = CorrectionRow {
    volume_id: id,
    entry: new.entry,
    requested_by: member.account_id,
    correction: after.corrections.last() else panic("one was just added"),
  }

  book.save(edit tx, volume, [Revision { key: new.entry, before, after }])
  tx.insert(access.corrections_to_change(volume), added)
  http.json(201, json.encode(added.view()))
}

fn uphold(_: Editor, edit tx: Tx, id: Int) -> CorrectionView {
  decide(edit tx, id, (entry, round) => entry.uphold(id, round))
}

fn reject(_: Editor, edit tx: Tx, id: Int) -> CorrectionView {
  decide(edit tx, id, (entry, round) => entry.reject(id, round))
}

fn decide(
  edit tx: Tx,
  id: Int,
  decision: fn(edit Entry, Round) -> List<Correction> fails Refusal,
) -> CorrectionView {
  // A correction never moves, so its place can be read before the lock.
  CorrectionRow { volume_id, entry: key, .. } = find(edit tx, id)
  volume = access.lock_volume(edit tx, volume_id)
  before = book.load_one(edit tx, volume_id, key)
  var after = copy before
  set_aside = decision(edit after, volume.round) catch refusal { fail refusal.to_error() }
  book.save(edit tx, volume, [Revision { key, before, after, set_aside }])
  find(edit tx, id).view()
}

// `?open=true` gives the printer's list of what to work in.
data Filter is http.Query { entry: Text? = none, status: Status? = none, open: Bool? = none }

fn list_corrections(
  _: SignedIn<Text>,
  edit tx: Tx,
  id: Int,
  filter: Filter,
  paging: Paging,
) -> Page<CorrectionView> {
  volumes.must_exist(edit tx, id)
  wanted = Status.all.filter(status => {
    status == (filter.status else status) and status.is_open == (filter.open else status.is_open)
  })

  var rows = access.corrections().where("volume_id = {id} and status = any({wanted})")
  if filter.entry is some(key) { rows = rows.where("entry = {key}") }
  page = tx.page<CorrectionRow>(rows, "id", paging.page())
  Page { items: page.items.map(each => each.view()), next: page.next }
}

fn show_correction(_: SignedIn<Text>, edit tx: Tx, id: Int) -> CorrectionView {
  find(edit tx, id).view()
}
