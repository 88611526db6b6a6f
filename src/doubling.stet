// Wording that the printer set twice running. Either copy can be lined up with the agreed text, so
// the one that a correction alters is taken to be the clan's, and the other is the spare.
import unicode
import ./wording { Span }

// Taking `one` out leaves the same text as taking out as much from anywhere else in the stretch.
data Repeat { one: Span, stretch: Span }

// A run of characters that a correction changes.
data Edit { span: Span, adds: Bool }

// Finds the spare copy in `printed`, if the correction that replaces `core` with `to` puts new
// characters in the other copy and keeps some of it.
pub fn spare_copy(agreed: Str, printed: Str, core: Span, to: Str, quotes_after: Bool) -> Span? {
  if to.is_empty() or printed == agreed { return none }

  edits = wording.differences(core.of(printed), to).map(run => {
    Edit { span: run.before.shifted(core.start), adds: not run.after.is_empty() }
  })

  added = wording.differences(agreed, printed).map(run => run.after.of(printed)).join("")
  spare = try likely_spare(agreed, printed, edits, Set.of(added.char_list()), quotes_after)

  // It's no spare if the agreed text needs it, or if it stands for what the correction puts back.
  shared = printed.char_count() - added.char_count()
  is_spare = wording.in_common(agreed, spare.replaced_in(printed, "")) >= shared
    and wording.in_common(agreed, core.replaced_in(printed, to)) <= shared
  if is_spare { spare } else { none }
}

// Tries the unchanged wording that runs up to each edit or on from it, starting with the shortest
// that has a whole copy. `added` has the characters that the printer put in.
fn likely_spare(
  agreed: Str,
  printed: Str,
  edits: [Edit],
  added: Set<Char>,
  quotes_after: Bool,
) -> Span? {
  for at, Edit { span, .. } in edits {
    before = printed[(edits.get(at - 1)?.span.end else 0)..span.start].char_list().reversed()
    after = printed[span.end..(edits.get(at + 1)?.span.start else printed.size)].char_list()
    beside = run_sizes(before, added)
        .map(size => Span { start: span.start - size, end: span.start })
      + run_sizes(after, added).map(size => Span { start: span.end, end: span.end + size })
    repeats = beside.filter_map(one => repeat_at(printed, one))
    repeat = repeats
        .sorted_by(each => (each.stretch.size() < 2 * each.one.size(), each.one.size()))
        .first_where(
          each => each.is_altered_by(edits) and not agreed.contains(each.stretch.of(printed))
        )
      else continue

    seam = repeat.seam(printed)
    ends = repeat.ends(span.start >= seam and (span.end > seam or quotes_after))
    return ends.first_where(spare => not edits.any(each => each.span.overlaps(spare)))
      else repeat.one
  }

  none
}

// The size of each run that these characters start with, and that has only ones in the set.
fn run_sizes(chars: [Char], allowed: Set<Char>) -> List<Size> {
  var sizes = List<Size>()
  for char in chars {
    if not allowed.has(char) { break }
    sizes.push((sizes.last() else 0) + char.utf8_size())
  }

  sizes
}

// The copies needn't match all through, since an earlier correction may have altered one, and the
// text may be only one passage of an entry.
fn repeat_at(text: Str, one: Span) -> Repeat? {
  before = text[..one.start].common_suffix(text[..one.end]).size
  after = text[one.start..].common_prefix(text[one.end..]).size
  if before + after == 0 { return none }
  Repeat { one, stretch: Span { start: one.start - before, end: one.end + after } }
}

fn Repeat.is_altered_by(self, edits: [Edit]) -> Bool {
  edits.any(each => each.adds and each.span.touches(@stretch)) and edits.all(each => {
    min(each.span.end, @stretch.end) - max(each.span.start, @stretch.start) < @one.size()
  })
}

// Where the second copy starts. If the wording around the copies leaves that open, it's after a
// punctuation mark.
fn Repeat.seam(self, text: Str) -> Int {
  (earliest, latest) = (@stretch.start + @one.size(), @stretch.end - @one.size())
  for at in earliest..latest {
    if not text.is_boundary(at) { continue }
    var head = text[..at]
    if head.next_back() is some(char) and not unicode.is_letter(char) { return at }
  }

  latest
}

// The two copies, with the one that isn't altered first.
fn Repeat.ends(self, is_second_altered: Bool) -> List<Span> {
  Span { start, end } = @stretch
  (first, second) =
    (Span { start, end: start + @one.size() }, Span { start: end - @one.size(), end })
  if is_second_altered { [first, second] } else { [second, first] }
}
