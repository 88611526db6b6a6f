// Loads and saves a volume's entries, with their corrections.
import json { Json }
import sql { Row }
import server/db { Tx }
import server/http
import ./access { LockedVolume }
import ./collation { Collation }
import ./correction { Correction, Status }
import ./entry { Entry }

// An entry's number or heading, which is the same in the manuscript and in every proof.
pub type EntryKey = Text where 1 <= it.char_count() <= 100
pub type Wording = Text where it.char_count() <= entry.max_chars, "is longer than an entry can be"

pub data EntryText is Json { key: EntryKey, text: Wording }

const max_entries = 50_000

// A manuscript or a proof.
pub type VolumeText = List<EntryText>
  where 1 <= it.size <= max_entries, "must have 1 to 50,000 entries",
    Set.of(it.map(each => each.key[..])).size == it.size, "has two entries with the same key"

// The limits of the routes that compare texts.
pub const comparing = http.Options { max_body: 256 << 10, cpu: 5s }
pub const whole_volume = http.Options { max_body: 8 << 20, cpu: 60s, time_limit: 5m }

// The two texts and the count are worked out from the passages, so that statements can read them.
data EntryRow is Row {
  volume_id: Int,
  key: Text,
  agreed: Text,
  printed: Text,
  unrequested_changes: Int,
  passages: json.AsText<Collation>,
}

// A volume's readiness and its list of changes go by these columns.
fn row_of(volume_id: Int, key: Str, saved: Entry) -> EntryRow {
  claim result.agreed == saved.agreed() and result.printed == saved.printed
  claim if result.agreed != result.printed {
    result.unrequested_changes > 0 or saved.corrections.any(each => each.status.is_open)
  }

  EntryRow {
    volume_id,
    key,
    agreed: saved.collation.agreed(),
    printed: saved.printed,
    unrequested_changes: saved.unrequested_changes().size,
    passages: json.AsText(saved.collation),
  }
}

data SavedEntry is Row {
  key: Text,
  passages: json.AsText<Collation>,
  has_forgotten_work: Bool,
  has_forgotten_misprints: Bool,
}

data SavedCorrection is Row { entry: Text, correction: Correction }

// Returns an entry for each key. One that the volume doesn't have is empty.
pub fn load(edit tx: Tx, volume_id: Int, keys: [Text]) -> Map<Text, Entry> {
  followed = Status.all.filter(status => status.is_followed())
  var corrections = Map<Text, List<Correction>>()
  for saved in tx.all<SavedCorrection>("""
    select * from {access.corrections()}
    where volume_id = {volume_id} and entry = any({keys}) and status = any({followed})
    order by id
    """) {
    corrections.get_or_insert(saved.entry, []).push(saved.correction)
  }

  var entries = Map.of(keys, key => (copy key, Entry("")))
  for saved in tx.all<SavedEntry>(
    "select * from {access.entries(volume_id)} where key = any({keys})"
  ) {
    entries[saved.key] = Entry.restore(saved.passages.value, corrections.get(saved.key) else [])
    if saved.has_forgotten_work {
      recall_work(edit tx, volume_id, saved.key, edit entries[saved.key])
    }

    if saved.has_forgotten_misprints {
      recall_misprints(edit tx, volume_id, saved.key, edit entries[saved.key])
    }
  }

  entries
}

// A correction, and its entry before and after the proof that first worked on it.
data EarlierWork is Row { correction: Correction, before: Text, after: Text }

// Finds the corrections that an earlier build set aside unfinished. Saving the entry keeps them.
fn recall_work(edit tx: Tx, volume_id: Int, key: Str, edit loaded: Entry) {
  set_aside = Status.all.filter(status => not status.is_followed())
  found = tx.all<EarlierWork>("""
    select correction.*, finding.finding->>'before' as before, finding.finding->>'after' as after
    from {access.corrections()} join {access.findings(volume_id)}
      on finding.entry = correction.entry and finding.round = correction.worked_in
    where correction.volume_id = {volume_id} and correction.entry = {key}
      and status = any({set_aside}) and not has_closed
    order by worked_in, id
    """)

  for round in found.chunks_by(each => each.correction.worked_in) {
    is_accepted = round[0].after == loaded.collation.agreed()
    if not is_accepted {
      loaded.recall(round.map(each => each.correction), round[0].before)
    }
  }
}

// Finds what was wrong with each correction that an earlier build found spoiled. Here `after` is
// the last proof that spoiled it.
fn recall_misprints(edit tx: Tx, volume_id: Int, key: Str, edit loaded: Entry) {
  found = tx.all<EarlierWork>("""
    select distinct on (correction.id) correction.*, finding.finding->>'after' as after,
      first_value(finding.finding->>'before')
        over (partition by correction.id order by finding.round) as before
    from {access.corrections()} join {access.findings(volume_id)}
      on finding.entry = correction.entry and finding.finding->'corrections'
        @> jsonb_build_array(jsonb_build_object('id', correction.id, 'status', 'partly_done'))
    where correction.volume_id = {volume_id} and correction.entry = {key} and not has_closed
    order by correction.id, finding.round desc
    """)

  for each in found {
    loaded.recall_misprints(each.correction, each.before, each.after)
  }
}

pub fn load_one(edit tx: Tx, volume_id: Int, key: Str) -> Entry {
  load(edit tx, volume_id, [copy key]).get(key) else panic("each key has an entry")
}

// An entry as it was loaded and as it is now, with the corrections that have left it since.
pub data Revision { key: Text, before: Entry, after: Entry, set_aside: List<Correction> = [] }

// Saves what has changed in each entry, and in the corrections that it already had.
pub fn save(edit tx: Tx, volume: LockedVolume, revisions: [Revision]) {
  var rows = List<EntryRow>()
  for Revision { key, before, after, set_aside } in revisions {
    for earlier in before.corrections {
      later = after.corrections.first_where(each => each.id == earlier.id)
        else set_aside.first_where(each => each.id == earlier.id)
        else panic("a correction is never lost")
      tx.save(access.corrections_to_change(volume), earlier, later)
    }

    if after != before { rows.push(row_of(volume.id, key, after)) }
  }

  _ = tx.insert_all(access.entries_to_change(volume), rows, on_conflict: """
    (volume_id, key) do update
    set agreed = excluded.agreed, printed = excluded.printed, passages = excluded.passages,
        unrequested_changes = excluded.unrequested_changes, has_forgotten_work = false,
        has_forgotten_misprints = false
    """)
}
