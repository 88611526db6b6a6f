// Whether a request undoes any of the printer's edits, going by a count of the whole entry's edits.
// It's one of the tests in cause.stet.

// Adding or removing a character costs this much, and replacing one costs 1 less than doing both.
pub type Weight = Int where 1 <= it <= 1_000_000

// Every edit costs the same.
pub const plain: Weight = 1

// One more character in common outweighs all that an entry's replacements can save. So a new clause
// isn't taken for one that's missing a few characters away, but only for one in its very place.
pub const in_place: Weight = 1_000_000

// An alteration takes the entry as much further from the right text as it has edits. If any of its
// edits undoes or overwrites one of the printer's, the entry ends up nearer than that. Distances
// don't depend on how the texts are lined up, which repeated characters leave open.
pub spec fn only_departs(
  right: [Char],
  printed: [Char],
  corrected: [Char],
  weight: Weight,
) -> Bool {
  edits(right, corrected, weight)
    >= edits(right, printed, weight) + edits(printed, corrected, weight)
}

pub fn undoes_an_edit(right: [Char], printed: [Char], corrected: [Char], weight: Weight) -> Bool {
  claim result != only_departs(right, printed, corrected, weight)
  claim if printed == right { not result }

  proof no_edits_if_equal(right, printed, weight)

  if printed == right { return false }

  if_untouched = distance(right, printed, weight) + distance(printed, corrected, weight)
  distance(right, corrected, weight) < if_untouched
}

// The least that it costs to turn `a` into `b`, by adding, removing and replacing characters.
pub spec fn edits(a: [Char], b: [Char], weight: Weight) -> Int {
  claim 0 <= result <= (a.size + b.size) * weight

  if a.size == 0 or b.size == 0 { return (a.size + b.size) * weight }
  (a_rest, b_rest) = (a[..a.size - 1], b[..b.size - 1])
  last = if a[a.size - 1] == b[b.size - 1] { 0 } else { 2 * weight - 1 }
  min(
    edits(a_rest, b_rest, weight) + last,
    min(edits(a_rest, b, weight), edits(a, b_rest, weight)) + weight,
  )
}

pub proof fn no_edits_if_equal(a: [Char], b: [Char], weight: Weight) {
  claim (edits(a, b, weight) == 0) == (a == b)

  if a.size > 0 and b.size > 0 { no_edits_if_equal(a[..a.size - 1], b[..b.size - 1], weight) }
}

// Whether the corrected entry is no more edits from the right text than the printed one is.
pub spec fn is_no_further(right: [Char], printed: [Char], corrected: [Char]) -> Bool {
  edits(right, corrected, plain) <= edits(right, printed, plain)
}

pub proof fn no_further_without(
  right: [Char],
  before: [Char],
  stray: Char,
  after: [Char],
  weight: Weight,
) {
  require not right.has(stray)
  decreases right.size + after.size
  claim edits(right, before + after, weight) <= edits(right, before + [stray] + after, weight)

  if right.size == 0 { return }
  shorter = right[..right.size - 1]
  no_further_without(shorter, before, stray, after, weight)
  if after.size > 0 {
    rest = after[..after.size - 1]
    no_further_without(shorter, before, stray, rest, weight)
    no_further_without(right, before, stray, rest, weight)
  }
}

fn distance(a: [Char], b: [Char], weight: Weight) -> Int {
  claim result == edits(a, b, weight)

  var row = List.filled_by(b.size + 1, size => size * weight)
  for done in 0..a.size {
    invariant every size in 0..=b.size { row[size] == edits(a[..done], b[..size], weight) }

    var next = List.filled(b.size + 1, (done + 1) * weight)
    for at in 0..b.size {
      replaced = row[at] + if a[done] == b[at] { 0 } else { 2 * weight - 1 }
      next[at + 1] = min(replaced, min(row[at + 1], next[at]) + weight)
    }

    row = next
  }

  row[b.size]
}
