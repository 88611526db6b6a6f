// Why a correction is needed, which decides who pays for it.
import json { Json }
import sql { Row }

pub type Payer = clan | printer
pub Payer is Json
pub Payer is Row

pub table Cause | payer: Payer {
  alteration    | :clan
  printer_error | :printer
}

pub Cause is Json
pub Cause is Row

// Takes an entry as the clan agreed it, as it would be if the printer had finished each correction
// that it has worked on, as it's printed, and as a new correction would leave it. The correction is
// the printer's if it mends the entry by either of the first two.
pub fn of(agreed: [Char], intended: [Char], printed: [Char], corrected: [Char]) -> Cause {
  claim (result == :alteration)
    == (only_departs(agreed, printed, corrected, plain)
      and only_departs(intended, printed, corrected, in_place))

  // The clan doesn't pay to get its own text back, or to get any nearer to it.
  claim if corrected != printed and corrected == agreed { result.payer == :printer }
  claim if corrected != printed and is_no_further(agreed, printed, corrected) {
    result.payer == :printer
  }

  // Nor does it pay to get, or get any nearer to, wording that the printer has worked on.
  claim if corrected != printed and corrected == intended { result.payer == :printer }
  claim if corrected != printed
      and edits(intended, corrected, in_place) <= edits(intended, printed, in_place) {
    result.payer == :printer
  }

  // The printer doesn't pay for a change to an entry that it set correctly.
  claim if printed == agreed and printed == intended { result.payer == :clan }

  proof no_edits_if_equal(agreed, corrected, plain)
  proof no_edits_if_equal(intended, corrected, in_place)

  is_mend =
    mends(agreed, printed, corrected, plain) or mends(intended, printed, corrected, in_place)
  if is_mend { :printer_error } else { :alteration }
}

// Adding or removing a character costs this much, and replacing one costs 1 less than doing both.
type Weight = Int where 1 <= it <= 1_000_000

// Every edit costs the same.
const plain: Weight = 1

// One more character in common outweighs all that an entry's replacements can save. So a new clause
// isn't taken for one that's missing a few characters away, but only for one in its very place.
const in_place: Weight = 1_000_000

// An alteration takes the entry as much further from the right text as it has edits. If any of its
// edits undoes or overwrites one of the printer's, the entry ends up nearer than that. Distances
// don't depend on how the texts are lined up, which repeated characters leave open.
spec fn only_departs(right: [Char], printed: [Char], corrected: [Char], weight: Weight) -> Bool {
  edits(right, corrected, weight)
    >= edits(right, printed, weight) + edits(printed, corrected, weight)
}

fn mends(right: [Char], printed: [Char], corrected: [Char], weight: Weight) -> Bool {
  claim result != only_departs(right, printed, corrected, weight)
  claim if printed == right { not result }

  proof no_edits_if_equal(right, printed, weight)

  if printed == right { return false }

  if_untouched = distance(right, printed, weight) + distance(printed, corrected, weight)
  distance(right, corrected, weight) < if_untouched
}

// The least that it costs to turn `a` into `b`, by adding, removing and replacing characters.
spec fn edits(a: [Char], b: [Char], weight: Weight) -> Int {
  claim 0 <= result <= (a.size + b.size) * weight

  if a.size == 0 or b.size == 0 { return (a.size + b.size) * weight }
  (a_rest, b_rest) = (a[..a.size - 1], b[..b.size - 1])
  last = if a[a.size - 1] == b[b.size - 1] { 0 } else { 2 * weight - 1 }
  min(
    edits(a_rest, b_rest, weight) + last,
    min(edits(a_rest, b, weight), edits(a, b_rest, weight)) + weight,
  )
}

proof fn no_edits_if_equal(a: [Char], b: [Char], weight: Weight) {
  claim (edits(a, b, weight) == 0) == (a == b)

  if a.size > 0 and b.size > 0 { no_edits_if_equal(a[..a.size - 1], b[..b.size - 1], weight) }
}

// Whether the corrected entry is no more edits from the right text than the printed one is.
pub spec fn is_no_further(right: [Char], printed: [Char], corrected: [Char]) -> Bool {
  edits(right, corrected, plain) <= edits(right, printed, plain)
}

// The clan doesn't pay to take out a character that its own text has nowhere, wherever that is and
// whatever else is wrong with the entry.
pub proof fn a_stray_is_the_printers(
  agreed: [Char],
  intended: [Char],
  printed: [Char],
  at: Int,
  corrected: [Char],
) {
  require 0 <= at < printed.size, corrected == printed[..at] + printed[at + 1..]
  require not agreed.has(printed[at])
  claim of(agreed, intended, printed, corrected).payer == :printer

  no_further_without(agreed, printed[..at], printed[at], printed[at + 1..], plain)
}

// Nor does it pay to take out one that it had asked the printer to take out.
pub proof fn a_leftover_is_the_printers(
  agreed: [Char],
  intended: [Char],
  printed: [Char],
  at: Int,
  corrected: [Char],
) {
  require 0 <= at < printed.size, corrected == printed[..at] + printed[at + 1..]
  require not intended.has(printed[at])
  claim of(agreed, intended, printed, corrected).payer == :printer

  no_further_without(intended, printed[..at], printed[at], printed[at + 1..], in_place)
}

proof fn no_further_without(
  right: [Char],
  before: [Char],
  stray: Char,
  after: [Char],
  weight: Weight,
) {
  require not right.has(stray)
  decreases right.size + after.size
  claim edits(right, before + after, weight) <= edits(right, before + [stray] + after, weight)

  if right.size == 0 { return }
  shorter = right[..right.size - 1]
  no_further_without(shorter, before, stray, after, weight)
  if after.size > 0 {
    rest = after[..after.size - 1]
    no_further_without(shorter, before, stray, rest, weight)
    no_further_without(right, before, stray, rest, weight)
  }
}

fn distance(a: [Char], b: [Char], weight: Weight) -> Int {
  claim result == edits(a, b, weight)

  var row = List.filled_by(b.size + 1, size => size * weight)
  for done in 0..a.size {
    invariant every size in 0..=b.size { row[size] == edits(a[..done], b[..size], weight) }

    var next = List.filled(b.size + 1, (done + 1) * weight)
    for at in 0..b.size {
      replaced = row[at] + if a[done] == b[at] { 0 } else { 2 * weight - 1 }
      next[at + 1] = min(replaced, min(row[at + 1], next[at]) + weight)
    }

    row = next
  }

  row[b.size]
}
