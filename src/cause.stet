// Why a correction is needed, which decides who pays for it.
import json { Json }
import sql { Row }

pub type Payer = clan | printer
pub Payer is Json
pub Payer is Row

pub table Cause | payer: Payer {
  alteration    | :clan
  printer_error | :printer
}

pub Cause is Json
pub Cause is Row

// Takes an entry as the clan agreed it, as it's printed, and as a correction would leave it.
//
// An alteration takes the entry as much further from the agreed text as it has edits. If any of its
// edits undoes or overwrites one of the printer's, the entry ends up nearer than that. Distances
// don't depend on how the texts are lined up, which repeated characters leave open.
pub fn of(agreed: [Char], printed: [Char], corrected: [Char]) -> Cause {
  claim (result == :alteration)
    == (edits(agreed, corrected) >= edits(agreed, printed) + edits(printed, corrected))

  // The clan doesn't pay to get its own text back, or to get any nearer to it.
  claim if corrected != printed and corrected == agreed { result.payer == :printer }
  claim if corrected != printed and edits(agreed, corrected) <= edits(agreed, printed) {
    result.payer == :printer
  }

  // The printer doesn't pay for a change to an entry that it set correctly.
  claim if printed == agreed { result.payer == :clan }

  proof no_edits_if_equal(agreed, printed)
  proof no_edits_if_equal(agreed, corrected)

  if printed == agreed { return :alteration }

  if_untouched = distance(agreed, printed) + distance(printed, corrected)
  if distance(agreed, corrected) < if_untouched { :printer_error } else { :alteration }
}

// The fewest characters that have to be added, removed or replaced to turn `a` into `b`.
spec fn edits(a: [Char], b: [Char]) -> Int {
  claim 0 <= result <= a.size + b.size

  if a.size == 0 or b.size == 0 { return a.size + b.size }
  (a_rest, b_rest) = (a[..a.size - 1], b[..b.size - 1])
  last = if a[a.size - 1] == b[b.size - 1] { 0 } else { 1 }
  min(edits(a_rest, b_rest) + last, min(edits(a_rest, b), edits(a, b_rest)) + 1)
}

proof fn no_edits_if_equal(a: [Char], b: [Char]) {
  claim (edits(a, b) == 0) == (a == b)

  if a.size > 0 and b.size > 0 { no_edits_if_equal(a[..a.size - 1], b[..b.size - 1]) }
}

fn distance(a: [Char], b: [Char]) -> Int {
  claim result == edits(a, b)

  var row = List.filled_by(b.size + 1, size => size)
  for done in 0..a.size {
    invariant every size in 0..=b.size { row[size] == edits(a[..done], b[..size]) }

    var next = List.filled(b.size + 1, done + 1)
    for at in 0..b.size {
      replaced = row[at] + if a[done] == b[at] { 0 } else { 1 }
      next[at + 1] = min(replaced, min(row[at + 1], next[at]) + 1)
    }

    row = next
  }

  row[b.size]
}
