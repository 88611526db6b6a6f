// Why a correction is needed, which decides who pays for it.
import json { Json }
import sql { Row }
import ./edit_distance { edits, in_place, is_no_further, only_departs, plain, undoes_an_edit }

pub type Payer = clan | printer
pub Payer is Json
pub Payer is Row

pub table Cause | payer: Payer {
  alteration    | :clan
  printer_error | :printer
}

pub Cause is Json
pub Cause is Row

// Takes an entry as the clan agreed it, as it would be if the printer had finished each correction
// that it has worked on, as it's printed, and as a new correction would leave it. The correction is
// the printer's if it mends the entry by either of the first two.
pub fn of(agreed: [Char], intended: [Char], printed: [Char], corrected: [Char]) -> Cause {
  claim (result == :alteration)
    == (only_departs(agreed, printed, corrected, plain)
      and only_departs(intended, printed, corrected, in_place))

  // The clan doesn't pay to get its own text back, or to get any nearer to it.
  claim if corrected != printed and corrected == agreed { result.payer == :printer }
  claim if corrected != printed and is_no_further(agreed, printed, corrected) {
    result.payer == :printer
  }

  // Nor does it pay to get, or get any nearer to, wording that the printer has worked on.
  claim if corrected != printed and corrected == intended { result.payer == :printer }
  claim if corrected != printed
      and edits(intended, corrected, in_place) <= edits(intended, printed, in_place) {
    result.payer == :printer
  }

  // The printer doesn't pay for a change to an entry that it set correctly.
  claim if printed == agreed and printed == intended { result.payer == :clan }

  proof edit_distance.no_edits_if_equal(agreed, corrected, plain)
  proof edit_distance.no_edits_if_equal(intended, corrected, in_place)

  undoes_one = undoes_an_edit(agreed, printed, corrected, plain)
    or undoes_an_edit(intended, printed, corrected, in_place)
  if undoes_one { :printer_error } else { :alteration }
}

// The clan doesn't pay to take out a character that its own text has nowhere, wherever that is and
// whatever else is wrong with the entry.
pub proof fn a_stray_is_the_printers(
  agreed: [Char],
  intended: [Char],
  printed: [Char],
  at: Int,
  corrected: [Char],
) {
  require 0 <= at < printed.size, corrected == printed[..at] + printed[at + 1..]
  require not agreed.has(printed[at])
  claim of(agreed, intended, printed, corrected).payer == :printer

  edit_distance.no_further_without(agreed, printed[..at], printed[at], printed[at + 1..], plain)
}

// Nor does it pay to take out one that it had asked the printer to take out.
pub proof fn a_leftover_is_the_printers(
  agreed: [Char],
  intended: [Char],
  printed: [Char],
  at: Int,
  corrected: [Char],
) {
  require 0 <= at < printed.size, corrected == printed[..at] + printed[at + 1..]
  require not intended.has(printed[at])
  claim of(agreed, intended, printed, corrected).payer == :printer

  edit_distance.no_further_without(
    intended,
    printed[..at],
    printed[at],
    printed[at + 1..],
    in_place,
  )
}
