// Who pays for a correction. `of` is the whole rule, and is asked once, when it's requested. A bill
// also has to be for the first work on it, as charges.stet says.
//
// The rule compares a request with two texts. The agreed one is the clan's. The intended one is how
// that would be if the printer had finished each correction that it has worked on.
import json { Json }
import sql { Row }
import ./collation { Collation }
import ./correction { Correction }
import ./edit_distance { edits, in_place, is_no_further, only_departs, plain, undoes_an_edit }
import ./excerpts

pub type Payer = clan | printer
pub Payer is Json
pub Payer is Row

pub table Cause | payer: Payer {
  alteration    | :clan
  printer_error | :printer
}

pub Cause is Json
pub Cause is Row

// Takes an entry's collation, the corrections that the printer hasn't finished, and the text as
// it's printed and as a request would leave it. The printer pays if any of three tests says so.
// Each catches what the others miss, and their order only saves time.
pub fn of(collation: Collation, unfinished: [Correction], printed: Str, corrected: Str) -> Cause {
  claim result
    == if collation.misprints.are_changed_by(printed, corrected)
        or puts_wording_back(
          collation.agreed(),
          collation.intended(unfinished),
          printed,
          corrected,
        ) {
          Cause.printer_error
        } else {
          by_distance(
            collation.agreed().char_list(),
            collation.intended(unfinished).char_list(),
            printed.char_list(),
            corrected.char_list(),
          )
        }

  // 1. It changes a wrong character that the printer set in spoiling a correction. No text need
  // show that, since the wrong character may be one that the place had before.
  if collation.misprints.are_changed_by(printed, corrected) { return :printer_error }

  // 2. It puts wording back where it's made. A count of edits can miss that, since a dropped
  // character and a doubled clause beside it are fewer edits if they're read as one stray wording.
  (agreed, intended) = (collation.agreed(), collation.intended(unfinished))
  if puts_wording_back(agreed, intended, printed, corrected) { return :printer_error }

  // 3. It undoes or overwrites any of the printer's edits, even with new wording.
  by_distance(agreed.char_list(), intended.char_list(), printed.char_list(), corrected.char_list())
}

// Whether a request makes the entry read further as either text does, as by putting back some of
// what the printer dropped.
pub fn puts_wording_back(agreed: Str, intended: Str, printed: Str, corrected: Str) -> Bool {
  claim if printed == agreed and printed == intended { not result }

  excerpts.read_further_as(agreed, printed, corrected)
    or (intended != agreed and excerpts.read_further_as(intended, printed, corrected))
}

// The cause that a count of edits gives. It's the printer's if either text shows an edit undone.
pub fn by_distance(agreed: [Char], intended: [Char], printed: [Char], corrected: [Char]) -> Cause {
  claim (result == :alteration)
    == (only_departs(agreed, printed, corrected, plain)
      and only_departs(intended, printed, corrected, in_place))

  // The clan doesn't pay to get its own text back, or to get any nearer to it.
  claim if corrected != printed and corrected == agreed { result.payer == :printer }
  claim if corrected != printed and is_no_further(agreed, printed, corrected) {
    result.payer == :printer
  }

  // Nor does it pay to get, or get any nearer to, wording that the printer has worked on.
  claim if corrected != printed and corrected == intended { result.payer == :printer }
  claim if corrected != printed
      and edits(intended, corrected, in_place) <= edits(intended, printed, in_place) {
    result.payer == :printer
  }

  // The printer doesn't pay for a change to an entry that it set correctly.
  claim if printed == agreed and printed == intended { result.payer == :clan }

  proof edit_distance.no_edits_if_equal(agreed, corrected, plain)
  proof edit_distance.no_edits_if_equal(intended, corrected, in_place)

  undoes_one = undoes_an_edit(agreed, printed, corrected, plain)
    or undoes_an_edit(intended, printed, corrected, in_place)
  if undoes_one { :printer_error } else { :alteration }
}

// The clan doesn't pay to take out a character that its own text has nowhere, wherever that is and
// whatever else is wrong with the entry.
pub proof fn a_stray_is_the_printers(
  agreed: [Char],
  intended: [Char],
  printed: [Char],
  at: Int,
  corrected: [Char],
) {
  require 0 <= at < printed.size, corrected == printed[..at] + printed[at + 1..]
  require not agreed.has(printed[at])
  claim by_distance(agreed, intended, printed, corrected).payer == :printer

  edit_distance.no_further_without(agreed, printed[..at], printed[at], printed[at + 1..], plain)
}

// Nor does it pay to take out one that it had asked the printer to take out.
pub proof fn a_leftover_is_the_printers(
  agreed: [Char],
  intended: [Char],
  printed: [Char],
  at: Int,
  corrected: [Char],
) {
  require 0 <= at < printed.size, corrected == printed[..at] + printed[at + 1..]
  require not intended.has(printed[at])
  claim by_distance(agreed, intended, printed, corrected).payer == :printer

  edit_distance.no_further_without(
    intended,
    printed[..at],
    printed[at],
    printed[at + 1..],
    in_place,
  )
}
