// Wording that the printer set twice running. Either copy can be lined up with the agreed text, so
// the one that a correction alters is taken to be the clan's, and the other is the spare.
import unicode
import ./adoption { Site }
import ./wording { Span }

// Taking `one` out leaves the same text as taking out as much from anywhere else in the stretch.
data Repeat { one: Span, stretch: Span }

// A run of characters that a correction changes. What follows it moves by `shift` bytes.
data ChangedRun { span: Span, adds: Bool, shift: Int }

// Returns the site without the spare copies of wording in which its correction puts new characters,
// and of which it keeps some.
pub fn undoubled(site: Site, agreed: Str) -> Site {
  var shortest = copy site
  while with_fewer_copies(shortest, agreed) is some(shorter) { shortest = shorter }
  shortest
}

// Takes out some of the spares. It's none if there are no more.
fn with_fewer_copies(site: Site, agreed: Str) -> Site? {
  Site { before, from, to, after, .. } = site
  (printed, corrected) = ("{before}{from}{after}", "{before}{to}{after}")
  if to.is_empty() or printed == agreed { return none }

  edits = wording.differences(from, to).map(run => ChangedRun {
    span: run.before.shifted(before.size),
    adds: not run.after.is_empty(),
    shift: run.after.end - run.before.end,
  })

  added = wording.differences(agreed, printed).map(run => run.after.of(printed)).join("")
  spares = likely_spares(agreed, printed, edits, added, site.trail > 0)
  if spares.is_empty() { return none }

  var single = copy printed, made = copy corrected, head = before.size, tail = after.size
  for _, spare in reverse spares {
    shift = edits.last_where(each => each.span.end <= spare.start)?.shift else 0
    (single, made) = (spare.replaced_in(single, ""), spare.shifted(shift).replaced_in(made, ""))
    head -= max(min(spare.end, before.size) - spare.start, 0)
    tail -= max(spare.end - max(spare.start, printed.size - after.size), 0)
  }

  // They're no spares if the agreed text needs them, or if the correction puts back what they stand
  // for.
  shared = printed.char_count() - added.char_count()
  if wording.in_common(agreed, single) < shared or wording.in_common(agreed, corrected) > shared {
    return none
  }

  (old_core, new_core) = (single[head..single.size - tail], made[head..made.size - tail])
  if not old_core.common_prefix(new_core).is_empty()
      or not old_core.common_suffix(new_core).is_empty() {
    return none
  }

  Site {
    ..copy site,
    before: single[..head],
    from: old_core,
    to: new_core,
    after: single[single.size - tail..],
  }
}

// Returns at most one for each edit, in order. `added` has the characters that the printer put in.
fn likely_spares(
  agreed: Str,
  printed: Str,
  edits: [ChangedRun],
  added: Str,
  quotes_after: Bool,
) -> List<Span> {
  var counts = Map<Char, Int>(), spares = List<Span>(), taken = 0
  for char in added.chars { counts.increment(char) }

  for at, ChangedRun { span, .. } in edits {
    repeats = beside(at, edits, printed, counts).filter_map(one => repeat_at(printed, one))
    repeat = repeats
        .sorted_by(each => (each.stretch.size() < 2 * each.one.size(), each.one.size()))
        .first_where(each => {
          each.stretch.start >= taken
            and each.is_altered_by(edits)
            and not agreed.contains(each.stretch.of(printed))
        })
      else continue

    // Taking out thousands of copies one at a time would be slow, so half of them go at once.
    alike =
      repeats.filter(each => each.stretch == repeat.stretch).sorted_by(each => each.one.size())
    half = alike[(alike.size - 1) / 2].one
    spares.push(
      if half.size() > repeat.one.size() {
        half
      } else {
        repeat.spare_for(span, edits, printed, quotes_after)
      }
    )

    taken = repeat.stretch.end
  }

  spares
}

// Returns each unchanged wording that runs up to an edit or on from it, and that the printer's
// added characters could spell.
fn beside(at: Int, edits: [ChangedRun], printed: Str, counts: Map<Char, Int>) -> List<Span> {
  Span { start, end } = edits[at].span
  before = printed[(edits.get(at - 1)?.span.end else 0)..start].char_list().reversed()
  after = printed[end..(edits.get(at + 1)?.span.start else printed.size)].char_list()
  spelled_sizes(before, counts).map(size => Span { start: start - size, end: start })
    + spelled_sizes(after, counts).map(size => Span { start: end, end: end + size })
}

fn spelled_sizes(chars: [Char], counts: Map<Char, Int>) -> List<Size> {
  var sizes = List<Size>(), used = Map<Char, Int>()
  for char in chars {
    used.increment(char)
    if used[char] > (counts.get(char) else 0) { break }
    sizes.push((sizes.last() else 0) + char.utf8_size())
  }

  sizes
}

// The copies needn't match all through, since an earlier correction may have altered one, and the
// text may be only one passage of an entry.
fn repeat_at(text: Str, one: Span) -> Repeat? {
  before = text[..one.start].common_suffix(text[..one.end]).size
  after = text[one.start..].common_prefix(text[one.end..]).size
  if before + after == 0 { return none }
  Repeat { one, stretch: Span { start: one.start - before, end: one.end + after } }
}

fn Repeat.is_altered_by(self, edits: [ChangedRun]) -> Bool {
  edits.any(each => each.adds and each.span.touches(@stretch)) and edits.all(each => {
    min(each.span.end, @stretch.end) - max(each.span.start, @stretch.start) < @one.size()
  })
}

// Where the second copy starts. If the wording around the copies leaves that open, it's after a
// punctuation mark.
fn Repeat.seam(self, text: Str) -> Int {
  (earliest, latest) = (@stretch.start + @one.size(), @stretch.end - @one.size())
  for at in earliest..latest {
    if not text.is_boundary(at) { continue }
    var head = text[..at]
    if head.next_back() is some(char) and not unicode.is_letter(char) { return at }
  }

  latest
}

// Returns the copy that isn't edited. Where the two meet, an addition is in the second, unless it
// quotes nothing of that.
fn Repeat.spare_for(
  self,
  edited: Span,
  edits: [ChangedRun],
  text: Str,
  quotes_after: Bool,
) -> Span {
  (Span { start, end }, seam) = (@stretch, @seam(text))
  (first, second) =
    (Span { start, end: start + @one.size() }, Span { start: end - @one.size(), end })
  is_in_second = edited.start >= seam and (edited.end > seam or quotes_after)
  copies = if is_in_second { [first, second] } else { [second, first] }
  copies.first_where(spare => not edits.any(each => each.span.overlaps(spare))) else @one
}
