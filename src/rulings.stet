// The routes for an editor's rulings.
import error
import json { Json }
import sql { Row }
import server/db { Page, Tx }
import server/http { Created, SignedIn }
import server/row
import server/verbs { Verbs }
import ./access { Editor }
import ./book { Revision, Wording }
import ./correction { Correction, Request, Round }
import ./corrections { CorrectionRow }
import ./entry { Refusal }
import ./volumes { Paging }

pub fn add_routes(edit router: http.Router<Text>) {
  router.with(book.comparing, group => {
    group.change("POST /volumes/:id/rulings", add_ruling)
    group.query("GET /volumes/:id/rulings", list_rulings)
  })
}

type Ids = List<Int>
  where not it.is_empty(), "must name a correction",
    Set.of(it).size == it.size, "names a correction twice"

type Note = Text where 1 <= it.char_count() <= 1_000

data NewRuling is Json {
  corrections: Ids,
  note: Note,
  old_wording: Wording? = none,
  replacement: Wording? = none,
} where (old_wording is none) == (replacement is none), "must have both wordings, or neither"

fn NewRuling.request(self) -> Request? {
  Request { old_wording: try @old_wording, replacement: try @replacement }
}

// A correction's wordings before a ruling.
data Named is Json { id: Int, old_wording: Text, replacement: Text }

type AllNamed = distinct List<Named>
AllNamed is Json { is_saved = true }

data Ruling is Row {
  id: Int,
  volume_id: Int,
  entry: Text,
  round: Round,
  ruled_by: Int,
  note: Text,
  new_correction: Int?,
  corrections: json.AsText<AllNamed>,
}

Ruling is Json { writes_null = true }

// Returns the key of the one entry that these corrections are in.
fn entry_of(edit tx: Tx, volume_id: Int, ids: [Int]) -> Text {
  keys = tx.all<Text>(
    "select entry from {access.corrections()} where volume_id = {volume_id} and id = any({ids})"
  )
  if keys.size < ids.size {
    fail error.conflict("the volume has no such correction", code: "no_such_correction")
  }

  [key] = Set.of(keys).keys()
    else fail error.conflict("the corrections are in different entries", code: "different_entries")
  key
}

fn add_ruling(editor: Editor, edit tx: Tx, id: Int, new: NewRuling) -> Created<Ruling> {
  volume = access.lock_volume(edit tx, id)
  key = entry_of(edit tx, id, new.corrections)
  before = book.load_one(edit tx, id, key)
  var after = copy before, set_aside = List<Correction>(), new_correction: Int? = none
  {
    if new.request() is some(request) {
      new_id = corrections.next_id(edit tx)
      set_aside = after.reword(new.corrections, new_id, request, volume.round)
      new_correction = new_id
    } else {
      after.keep(new.corrections, volume.round)
    }
  } catch Refusal(refusal) {
    fail refusal.to_error()
  }

  named = before.corrections.filter(each => new.corrections.has(each.id)).map(each => Named {
    id: each.id,
    old_wording: each.request.old_wording,
    replacement: each.request.replacement,
  })

  ruling = Ruling {
    id: row.required(tx.execute_one<Int>("select nextval('ruling_id_seq')")),
    volume_id: id,
    entry: key,
    round: volume.round,
    ruled_by: access.account_of(editor),
    note: new.note,
    new_correction,
    corrections: json.AsText(AllNamed(named)),
  }

  book.save(edit tx, volume, [Revision { key, before, after, set_aside }])
  if new_correction is not none {
    tx.insert(access.corrections_to_change(volume), CorrectionRow {
      volume_id: id,
      entry: key,
      requested_by: ruling.ruled_by,
      correction: after.corrections.last() else panic("one was just added"),
      rulings: [ruling.id],
    })
  }

  tx.insert(access.rulings_to_add(editor, volume), ruling)
  tx.must_change("""
    update {access.corrections_to_change(volume)} set rulings = array_append(rulings, {ruling.id})
    where id = any({new.corrections})
    """)

  Created(ruling)
}

data Filter is http.Query { entry: Text? = none }

fn list_rulings(
  _: SignedIn<Text>,
  edit tx: Tx,
  id: Int,
  filter: Filter,
  paging: Paging,
) -> Page<Ruling> {
  volumes.must_exist(edit tx, id)
  var rows = access.rulings(id)
  if filter.entry is some(key) { rows = rows.where("entry = {key}") }
  tx.page<Ruling>(rows, "id", paging.page())
}
