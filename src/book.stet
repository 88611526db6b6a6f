// Loads and saves a volume's entries.
import json { Json }
import sql { Row }
import server/db { Tx }
import server/http
import ./access { LockedVolume }
import ./collation { Collation }
import ./entry { Entry }

// An entry's number or heading, which is the same in the manuscript and in every proof.
pub type EntryKey = Text where 1 <= it.char_count() <= 100
pub type Wording = Text where it.char_count() <= entry.max_chars, "is longer than an entry can be"

pub data EntryText is Json { key: EntryKey, text: Wording }

const max_entries = 50_000

// A manuscript or a proof.
pub type VolumeText = List<EntryText>
  where 1 <= it.size <= max_entries, "must have 1 to 50,000 entries",
    Set.of(it.map(each => each.key[..])).size == it.size, "has two entries with the same key"

// For the routes that take one.
pub const whole_volume = http.Options { max_body: 8 << 20, cpu: 60s, time_limit: 120s }

// `agreed` and `printed` repeat what's in `passages`, so that statements can read them.
data EntryRow is Row {
  volume_id: Int,
  key: Text,
  agreed: Text,
  printed: Text,
  passages: json.AsText<Collation>,
}

// Adds or replaces each entry.
pub fn save(edit tx: Tx, volume: LockedVolume, entries: Map<Text, Entry>) {
  rows = entries.map((key, saved) => EntryRow {
    volume_id: volume.id,
    key,
    agreed: saved.collation.agreed(),
    printed: saved.printed,
    passages: json.AsText(saved.collation),
  })

  _ = tx.insert_all(access.entries_to_change(volume), rows, on_conflict: """
    (volume_id, key) do update
    set agreed = excluded.agreed, printed = excluded.printed, passages = excluded.passages
    """)
}
