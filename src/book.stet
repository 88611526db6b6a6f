// Loads and saves a volume's entries, with their corrections.
import json { Json }
import sql { Row }
import server/db { Tx }
import server/http
import ./access { LockedVolume }
import ./collation { Collation }
import ./correction { Correction, Status }
import ./entry { Entry }
import ./repairs

// An entry's number or heading, which is the same in the manuscript and in every proof.
pub type EntryKey = Text where 1 <= it.char_count() <= 100
pub type Wording = Text where it.char_count() <= entry.max_chars, "is longer than an entry can be"

pub data EntryText is Json { key: EntryKey, text: Wording }

const max_entries = 50_000

// A manuscript or a proof.
pub type VolumeText = List<EntryText>
  where 1 <= it.size <= max_entries, "must have 1 to 50,000 entries",
    Set.of(it.map(each => each.key[..])).size == it.size, "has two entries with the same key"

// The limits of the routes that compare texts.
pub const comparing = http.Options { max_body: 256 << 10, cpu: 5s }
pub const whole_volume = http.Options { max_body: 8 << 20, cpu: 60s, time_limit: 5m }

// The two texts and the count are worked out from the passages, so that statements can read them.
data EntryRow is Row {
  volume_id: Int,
  key: Text,
  agreed: Text,
  printed: Text,
  unrequested_changes: Int,
  passages: json.AsText<Collation>,
}

// A volume's readiness and its list of changes go by these columns.
fn row_of(volume_id: Int, key: Str, saved: Entry) -> EntryRow {
  claim result.agreed == saved.agreed() and result.printed == saved.printed
  claim if result.agreed != result.printed {
    result.unrequested_changes > 0 or saved.corrections.any(each => each.status.is_open)
  }

  EntryRow {
    volume_id,
    key,
    agreed: saved.collation.agreed(),
    printed: saved.printed,
    unrequested_changes: saved.unrequested_changes().size,
    passages: json.AsText(saved.collation),
  }
}

// Only an old row has either flag, as repairs.stet says.
pub data SavedEntry is Row {
  key: Text,
  passages: json.AsText<Collation>,
  has_forgotten_work: Bool,
  has_forgotten_misprints: Bool,
}

data SavedCorrection is Row { entry: Text, correction: Correction }

// Returns an entry for each key. One that the volume doesn't have is empty.
pub fn load(edit tx: Tx, volume_id: Int, keys: [Text]) -> Map<Text, Entry> {
  followed = Status.all.filter(status => status.is_followed())
  var corrections = Map<Text, List<Correction>>()
  for saved in tx.all<SavedCorrection>("""
    select * from {access.corrections()}
    where volume_id = {volume_id} and entry = any({keys}) and status = any({followed})
    order by id
    """) {
    corrections.get_or_insert(saved.entry, []).push(saved.correction)
  }

  var entries = Map.of(keys, key => (copy key, Entry("")))
  for saved in tx.all<SavedEntry>(
    "select * from {access.entries(volume_id)} where key = any({keys})"
  ) {
    marked = corrections.swap_remove(saved.key) else []
    collation = repairs.repaired(edit tx, volume_id, saved, marked)
    entries[saved.key] = Entry.restore(collation, marked)
  }

  entries
}

pub fn load_one(edit tx: Tx, volume_id: Int, key: Str) -> Entry {
  load(edit tx, volume_id, [copy key]).get(key) else panic("each key has an entry")
}

// An entry as it was loaded and as it is now, with the corrections that have left it since.
pub data Revision { key: Text, before: Entry, after: Entry, set_aside: List<Correction> = [] }

// Saves what has changed in each entry, and in the corrections that it already had.
pub fn save(edit tx: Tx, volume: LockedVolume, revisions: [Revision]) {
  var rows = List<EntryRow>()
  for Revision { key, before, after, set_aside } in revisions {
    for earlier in before.corrections {
      later = after.corrections.first_where(each => each.id == earlier.id)
        else set_aside.first_where(each => each.id == earlier.id)
        else panic("a correction is never lost")
      tx.save(access.corrections_to_change(volume), earlier, later)
    }

    if after != before { rows.push(row_of(volume.id, key, after)) }
  }

  _ = tx.insert_all(access.entries_to_change(volume), rows, on_conflict: """
    (volume_id, key) do update
    set agreed = excluded.agreed, printed = excluded.printed, passages = excluded.passages,
        unrequested_changes = excluded.unrequested_changes, has_forgotten_work = false,
        has_forgotten_misprints = false
    """)
}
