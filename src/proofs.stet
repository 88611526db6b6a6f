// The routes that take a new proof, and that show what was found in each.
import error
import json { Json }
import sql { Row }
import server/db { Page, Tx }
import server/http { Created, SignedIn }
import server/verbs { Verbs }
import ./access { LockedVolume, PrinterOrEditor }
import ./book { Revision, VolumeText }
import ./collation { Change }
import ./correction { Round, Status }
import ./volumes { Paging }

pub fn add_routes(edit router: http.Router<Text>) {
  router.with(book.whole_volume, group => group.change("POST /volumes/:id/proofs", add_proof))
  router.query("GET /volumes/:id/proofs", list_proofs)
  router.with(book.comparing, group => {
    group.query("GET /volumes/:id/proofs/:round/findings", list_findings)
  })
}

data Outcome is Json { id: Int, status: Status, reopened: Bool }

// What one proof did to one entry. It leaves out the corrections that were done and still are.
data Finding {
  entry: Text,
  before: Text,
  after: Text,
  corrections: List<Outcome>,
  unrequested_changes: List<Change>,
}

Finding is Json { is_saved = true }

// There's none if the entry is as it was, with nothing wrong.
fn finding_of(revision: Revision) -> Finding? {
  Revision { key, before, after, .. } = revision
  var corrections = List<Outcome>()
  for at, each in after.corrections {
    if each.status == :done and before.corrections[at].status == :done { continue }
    corrections.push(Outcome { id: each.id, status: each.status, reopened: each.is_reopened() })
  }

  unrequested_changes = after.unrequested_changes()
  if before.printed == after.printed and corrections.is_empty() and unrequested_changes.is_empty() {
    return none
  }

  Finding {
    entry: key,
    before: before.printed,
    after: after.printed,
    corrections,
    unrequested_changes,
  }
}

// The totals of a proof's findings.
data Summary is Json, Row {
  volume_id: Int,
  round: Round,
  partial: Bool,
  done: Int = 0,
  partly_done: Int = 0,
  missed: Int = 0,
  waiting: Int = 0,
  reopened: Int = 0,
  unrequested_changes: Int = 0,
}

fn Summary.add(edit self, finding: Finding) {
  @done += finding.corrections.count(each => each.status == :done)
  @partly_done += finding.corrections.count(each => each.status == :partly_done)
  @missed += finding.corrections.count(each => each.status == :missed)
  @waiting += finding.corrections.count(each => each.status == :waiting)
  @reopened += finding.corrections.count(each => each.reopened)
  @unrequested_changes += finding.unrequested_changes.size
}

// A partial proof has just the pages that were revised, and says nothing of the other entries.
data NewProof is Json { round: Round, entries: VolumeText, partial: Bool = false }

// Entries are checked a batch at a time. That limits how many are in memory, and how long the
// transaction and the core's other requests have to wait.
const batch_entries = 100
const batch_bytes = 30_000

fn batches(texts: Map<Text, Str>) -> List<List<Text>> {
  claim every batch in result {
    every key in batch { texts.has(key) }
  }

  claim every key, _ in texts { result.any(batch => batch.has(key)) }

  var full = List<List<Text>>(), keys = List<Text>(), bytes = 0
  for key, text in texts {
    if keys.size == batch_entries or bytes >= batch_bytes {
      full.push(replace(edit keys, []))
      bytes = 0
    }

    keys.push(key)
    bytes += text.size
  }

  full.push(keys)
  full
}

fn add_proof(_: PrinterOrEditor, edit tx: Tx, id: Int, new: NewProof) -> Created<Summary> {
  // A partial proof has no entry checked that it doesn't list.
  claim before check_entries(_, _, _, keys, _) {
    if new.partial {
      every key in keys { new.entries.any(each => each.key == key) }
    }
  }

  // A listed entry is checked against its own text and round, whether or not the proof is partial.
  claim before check_entries(_, _, round, _, texts) {
    round == new.round and every each in new.entries { texts.get(each.key) == each.text }
  }

  volume = access.lock_volume(edit tx, id)
  next_round = volume.round + 1
  if new.round != next_round {
    fail error.conflict("the volume's next round is {next_round}", code: "wrong_round")
  }

  // The entries that a whole proof leaves out are checked too.
  var texts = Map<Text, Str>()
  if not new.partial {
    for key in tx.all<Text>("select key from {access.entries(id)}") { texts[key] = "" }
  }

  for at, each in new.entries {
    invariant every key, _ in texts {
      not new.partial or new.entries[..at].any(listed => listed.key == key)
    }

    texts[each.key] = each.text
  }

  var summary = Summary { volume_id: id, round: new.round, partial: new.partial }
  for keys in batches(texts) {
    for finding in check_entries(edit tx, volume, new.round, keys, texts) { summary.add(finding) }
  }

  note_as_proofed(edit tx, volume, new)
  tx.insert(access.proofs_to_add(volume), summary)
  tx.must_change("update {access.volume_to_change(volume)} set round = {new.round}")
  Created(summary)
}

// A whole proof covers every entry, since one that it leaves out is listed as a change.
fn note_as_proofed(edit tx: Tx, volume: LockedVolume, new: NewProof) {
  var proofed = access.unproofed_to_change(volume)
  if new.partial {
    keys = new.entries.map(each => Text(each.key))
    proofed = proofed.where("key = any({keys})")
  }

  _ = tx.execute("delete from {proofed}")
}

data FindingRow is Row { volume_id: Int, round: Round, entry: Text, finding: json.AsText<Finding> }

// Saves these entries as the proof has them, and what was found in them.
fn check_entries(
  edit tx: Tx,
  volume: LockedVolume,
  round: Round,
  keys: [Text],
  texts: Map<Text, Str>,
) -> List<Finding> {
  var revisions = List<Revision>(), findings = List<Finding>()
  for key, before in book.load(edit tx, volume.id, keys) {
    var after = copy before
    after.take_proof(texts.get(key) else panic("the keys are those of the texts"), round)
    revision = Revision { key, before, after }
    if finding_of(revision) is some(finding) { findings.push(finding) }
    revisions.push(revision)
  }

  book.save(edit tx, volume, revisions)
  _ = tx.insert_all(
    access.findings_to_add(volume),
    findings.map(finding => {
      FindingRow {
        volume_id: volume.id,
        round,
        entry: finding.entry,
        finding: json.AsText(finding),
      }
    }),
  )
  findings
}

fn list_proofs(_: SignedIn<Text>, edit tx: Tx, id: Int, paging: Paging) -> Page<Summary> {
  volumes.must_exist(edit tx, id)
  tx.page<Summary>(access.proofs(id), "round", paging.page())
}

fn list_findings(
  _: SignedIn<Text>,
  edit tx: Tx,
  id: Int,
  round: Int,
  paging: Paging,
) -> Page<Finding> {
  _ = error.found(tx.one<Int>("select round from {access.proofs(id)} where round = {round}"))
  page = tx.page<FindingRow>(access.findings(id).where("round = {round}"), "entry", paging.page())
  Page { items: page.items.map(each => each.finding.value), next: page.next }
}
