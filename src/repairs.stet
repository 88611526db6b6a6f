// Repairs of the entries that earlier builds saved. A volume that this build adds needs none. An
// old row is known by what it has or lacks:
//
// - Its passages lack `is_cut_by_clauses`. Its corrections' parts of the agreed text were found by
//   characters alone, and not by whole names. `Collation.cut_by_clauses` finds them again.
// - It has `has_forgotten_work`, from the migration "flag_forgotten_work". Its intended text lacks
//   the corrections that were set aside unfinished. `recall_work` adds them.
// - It has `has_forgotten_misprints`, from the migration "flag_forgotten_misprints". It has no
//   record of the wrong characters in spoiled corrections. `recall_misprints` makes one.
// - One of its corrections has no origin. That can't be recovered, so each caller of
//   `Collation.origin_of` does without it, and `Collation.free_without_origin` frees such a one.
//
// The first three are made each time that the entry is loaded, until a change to it is saved.
// collation_repairs.stet has what they do to the texts. `Collation.take_own_copy` also puts some
// old rows right, but it isn't a repair, since a new volume's answers depend on it too.
import sql { Row }
import server/db { Tx }
import ./access
import ./book { SavedEntry }
import ./collation { Collation }
import ./correction { Correction, Status }

// Returns a saved entry's collation with any repairs that it needs. `marked` has the corrections
// that it follows.
pub fn repaired(edit tx: Tx, volume_id: Int, saved: SavedEntry, marked: [Correction]) -> Collation {
  var collation = copy saved.passages.value
  collation.cut_by_clauses(marked)
  if saved.has_forgotten_work { recall_work(edit tx, volume_id, saved.key, edit collation) }
  if saved.has_forgotten_misprints {
    recall_misprints(edit tx, volume_id, saved.key, edit collation, marked)
  }

  collation
}

// A correction, and its entry before and after the proof that first worked on it.
data EarlierWork is Row { correction: Correction, before: Text, after: Text }

// Finds the corrections that were set aside unfinished.
fn recall_work(edit tx: Tx, volume_id: Int, key: Str, edit collation: Collation) {
  set_aside = Status.all.filter(status => not status.is_followed())
  found = tx.all<EarlierWork>("""
    select correction.*, finding.finding->>'before' as before, finding.finding->>'after' as after
    from {access.corrections()} join {access.findings(volume_id)}
      on finding.entry = correction.entry and finding.round = correction.worked_in
    where correction.volume_id = {volume_id} and correction.entry = {key}
      and status = any({set_aside}) and not has_closed
    order by worked_in, id
    """)

  for round in found.chunks_by(each => each.correction.worked_in) {
    is_accepted = round[0].after == collation.agreed()
    if not is_accepted {
      collation.recall_work(round.map(each => each.correction), round[0].before)
    }
  }
}

// Finds what was wrong with each correction that a proof spoiled. Here `after` is the last proof
// that spoiled it.
fn recall_misprints(
  edit tx: Tx,
  volume_id: Int,
  key: Str,
  edit collation: Collation,
  marked: [Correction],
) {
  found = tx.all<EarlierWork>("""
    select distinct on (correction.id) correction.*, finding.finding->>'after' as after,
      first_value(finding.finding->>'before')
        over (partition by correction.id order by finding.round) as before
    from {access.corrections()} join {access.findings(volume_id)}
      on finding.entry = correction.entry and finding.finding->'corrections'
        @> jsonb_build_array(jsonb_build_object('id', correction.id, 'status', 'partly_done'))
    where correction.volume_id = {volume_id} and correction.entry = {key} and not has_closed
    order by correction.id, finding.round desc
    """)

  for each in found {
    collation.recall_misprints(each.correction, each.before, each.after, marked)
  }
}
