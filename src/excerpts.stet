// Whether a request puts wording back, going by just the characters near each of its edits. It's
// one of the tests in cause.stet.
import ./clauses
import ./correction { Request }
import ./wording

// How many characters on each side of an edit are compared. That's two or three clauses: enough to
// tell a place from others that read alike, while the work for each edit stays small. The spec
// gives no such number, and another would change who pays in some entries.
const reach = 12

const max_char_bytes = 4  // In UTF-8.

// Whether turning `printed` into `corrected` makes it read further as `right` does, at either end
// of any edit, or only takes it toward that.
pub fn read_further_as(right: Str, printed: Str, corrected: Str) -> Bool {
  claim if printed == right { not result }

  if printed == right { return false }
  if wording.is_between(printed, corrected, right) { return true }

  (change, backward) = (Request { old_wording: printed, replacement: corrected }, reversed(right))
  wording.differences(change.old_core(), change.new_core()).any(run => {
    span = run.before.shifted(change.lead())
    near = Excerpt {
      before: last_chars(printed[..span.start], reach),
      from: span.of(printed),
      to: run.after.of(change.new_core()),
      after: printed[span.end..].first_chars(reach),
    }

    near.reads_on_in(right) or near.reversed().reads_on_in(backward)
  })
}

// One edit, with the printed characters on each side of it.
data Excerpt { before: Text, from: Text, to: Text, after: Text }

fn reversed(text: Str) -> Text { Text.from_chars(text.char_list().reversed()) }

// It starts from the most bytes that those could take, so that a long text isn't all reversed.
fn last_chars(text: Str, count: Int) -> Text {
  reversed(reversed(text.last_bytes(max_char_bytes * count)).first_chars(count))
}

fn Excerpt.reversed(self) -> Excerpt {
  Excerpt {
    before: reversed(@after),
    from: reversed(@from),
    to: reversed(@to),
    after: reversed(@before),
  }
}

// Whether a text has a longer stretch across the edit's start once the edit is made. Names begin
// alike, so one that's added has to be there whole, and taking one out shows nothing.
fn Excerpt.reads_on_in(self, text: Str) -> Bool {
  if @to.is_empty() and clauses.has_one(@from) { return false }

  (was, now) = (@from + @after, @to + @after)
  (printed, corrected) = (was.first_chars(reach), now.first_chars(reach))
  if text.contains(@before + printed) and not @before.is_empty() { return false }

  needed = if clauses.has_one(@to) { min(clauses.spans(@to)[0].end, corrected.size) } else { 0 }
  @longest_in(text, corrected, needed) > @longest_in(text, printed, 0)
}

// The most bytes that a text has of the end of `before` and the start of `next`, one after the
// other. That takes some of the first, unless the entry starts there, and `needed` of the second.
fn Excerpt.longest_in(self, text: Str, next: Str, needed: Size) -> Int {
  var longest = 0
  for at in 0..=text.size {
    if not text.is_boundary(at) { continue }

    left = text[..at].common_suffix(@before).size
    if left == 0 and (at > 0 or not @before.is_empty()) { continue }

    right = text[at..].common_prefix(next).size
    if right >= needed { longest = max(longest, left + right) }
  }

  longest
}
