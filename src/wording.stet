// Finding and comparing wording. Characters are compared by their code points, and never
// normalized, because two forms of one character are two different names in a genealogy.
import diff

// A stretch of a text, in bytes.
pub data Span { start: Size, end: Size } where start <= end

pub fn Span.is_empty(self) -> Bool { @start == @end }

pub fn Span.size(self) -> Size { @end - @start }

// An empty span overlaps only one that it's strictly inside.
pub fn Span.overlaps(self, other: Span) -> Bool { @start < other.end and other.start < @end }

pub fn Span.touches(self, other: Span) -> Bool { @start <= other.end and other.start <= @end }

pub fn Span.holds(self, other: Span) -> Bool { @start <= other.start and other.end <= @end }

pub fn Span.joined(self, other: Span) -> Span {
  Span { start: min(@start, other.start), end: max(@end, other.end) }
}

pub fn Span.shifted(self, bytes: Int) -> Span { Span { start: @start + bytes, end: @end + bytes } }

pub fn Span.of(self, text: Str) -> Str { text[@start..@end] }

pub fn Span.replaced_in(self, text: Str, wording: Str) -> Text {
  "{text[..@start]}{wording}{text[@end..]}"
}

// A variation selector is invisible, and chooses another form of the character before it.
pub fn has_variation_selector(text: Str, at: Int) -> Bool {
  (next, _) = text.bytes.decode_char(at) else return false
  Int(next) is 0xFE00..=0xFE0F | 0xE0100..=0xE01EF
}

// Whether the text has exactly this wording at byte `at`, with its last character in the same form.
pub fn is_at(text: Str, wording: Str, at: Int) -> Bool {
  claim if result {
    appears_at(text.bytes, wording.bytes, at) and text.contains(wording)
  }

  if at < 0 or at > text.size - wording.size { return false }
  end = at + wording.size
  text.bytes[at..end] == wording.bytes and not has_variation_selector(text, end)
}

// Returns each byte at which the wording starts, including those of places that overlap.
pub fn places(text: Str, wording: Str) -> List<Size> {
  claim every at in result { at <= text.size and is_at(text, wording, at) }
  claim every at in 0..=text.size {
    if text.is_boundary(at) and is_at(text, wording, at) { result.has(at) }
  }

  var found = List<Size>()
  for at in 0..=text.size {
    if text.is_boundary(at) and is_at(text, wording, at) { found.push(at) }
  }

  found
}

pub data Difference { before: Span, after: Span }

// Returns each run of characters in which the texts differ, in order.
pub fn differences(before: Str, after: Str) -> List<Difference> {
  claim result.is_empty() == (before == after)

  if before == after { return [] }

  (before_chars, after_chars) = (before.char_list(), after.char_list())
  var found = List<Difference>()
  var run = Difference { before: Span { start: 0, end: 0 }, after: Span { start: 0, end: 0 } }
  for change in diff.items(before_chars, after_chars) {
    match change {
      :removed(at) => run.before.end += before_chars[at].utf8_size()
      :added(at) => run.after.end += after_chars[at].utf8_size()
      :same(at, _) => {
        if not run.is_empty() { found.push(run) }
        run = run.next(before_chars[at].utf8_size())
      }
    }
  }

  if not run.is_empty() { found.push(run) }
  if found.is_empty() { panic("texts that aren't equal differ somewhere") }
  found
}

// Returns the run in which the texts differ at their ends, which may be empty.
pub fn difference_at_end(before: Str, after: Str) -> Difference {
  same = before.common_prefix(after).size
  last = differences(before[same..], after[same..]).last()
  (a, b) = if last is some(run) and same + run.before.end == before.size {
    (same + run.before.start, same + run.after.start)
  } else {
    (before.size, after.size)
  }

  Difference {
    before: Span { start: a, end: before.size },
    after: Span { start: b, end: after.size },
  }
}

// The same at their starts.
pub fn difference_at_start(before: Str, after: Str) -> Difference {
  same = before.common_suffix(after).size
  runs = differences(before[..before.size - same], after[..after.size - same])
  if runs.first() is some(run) and run.before.start == 0 { return run }
  Difference { before: Span { start: 0, end: 0 }, after: Span { start: 0, end: 0 } }
}

// Where a span is after these changes, with any that touch it.
pub fn carried(span: Span, runs: [Difference]) -> Span {
  first = runs.partition_point(run => run.before.end < span.start)
  end = runs.partition_point(run => run.before.start <= span.end)
  var whole = span
  for run in runs[first..end] { whole = whole.joined(run.before) }
  Span { start: whole.start + growth(runs[..first]), end: whole.end + growth(runs[..end]) }
}

// How many bytes longer these changes make a text, if they're its first.
pub fn growth(runs: [Difference]) -> Int {
  if runs.last() is some(run) { run.after.end - run.before.end } else { 0 }
}

// The stretch of a text from the first character that it shares with another to the last.
pub fn shared_span(text: Str, other: Str) -> Span? {
  runs = differences(text, other)
  start = if runs.first() is some(run) and run.before.start == 0 { run.before.end } else { 0 }
  end = if runs.last() is some(run) and run.before.end == text.size {
    run.before.start
  } else {
    text.size
  }

  if start < end { Span { start, end } } else { none }
}

// How many bytes are removed or added to turn one text into the other.
pub fn edits_between(a: Str, b: Str) -> Int {
  differences(a, b).sum(run => run.before.of(a).size + run.after.of(b).size)
}

// How many characters the texts have in common, in order.
pub fn in_common(a: Str, b: Str) -> Int {
  a.char_count() - differences(a, b).sum(run => run.before.of(a).char_count())
}

// Whether a text has all the characters of some wording, in order.
pub fn is_within(wording: Str, text: Str) -> Bool {
  var rest = text
  for char in wording.chars { rest = rest.cut_text("{char}").1 else return false }
  true
}

// `shorter` has had something taken out at byte `at`. This returns how many more of a text's
// characters are accounted for if the span is what was taken out.
pub fn gain_if_left(text: Str, span: Span, shorter: Str, at: Size) -> Int {
  in_common(shorter[..at], text[..span.start])
    + span.of(text).char_count()
    + in_common(shorter[at..], text[span.end..])
    - in_common(shorter, text)
}

// Whether `middle` is `first` with some of the edits that turn it into `last`, and no others.
pub fn is_between(first: Str, middle: Str, last: Str) -> Bool {
  edits_between(first, middle) + edits_between(middle, last) == edits_between(first, last)
}

// How many bytes of edits two versions of a text both make.
pub fn edits_shared(base: Str, a: Str, b: Str) -> Int {
  (edits_between(base, a) + edits_between(base, b) - edits_between(a, b)) / 2
}

fn Difference.is_empty(self) -> Bool { @before.is_empty() and @after.is_empty() }

// Returns an empty run that starts `gap` bytes after this one.
fn Difference.next(self, gap: Int) -> Difference {
  (before, after) = (@before.end + gap, @after.end + gap)
  Difference {
    before: Span { start: before, end: before },
    after: Span { start: after, end: after },
  }
}

// Returns `base` without the characters that either version removes, and with those that either
// adds.
pub fn merged(base: Str, first: Str, second: Str) -> Text {
  chars = base.char_list()
  (ours, theirs) = (fates_in(chars, first), fates_in(chars, second))
  var text = ""
  for at in 0..=chars.size {
    if ours[at].keeps and theirs[at].keeps { text.push_char(chars[at - 1]) }
    text += both_added(ours[at].adds, theirs[at].adds)
  }

  text
}

// If neither holds the other, nothing says which comes first. So what only the first has goes on
// each side of the second.
fn both_added(first: Str, second: Str) -> Text {
  runs = differences(first, second)
  if runs.all(run => run.after.is_empty()) { return first }
  rest = runs.map(run => run.before.of(first)).join("")
  "{rest}{second}{rest}"
}

// Whether a version keeps one character of its base, and what it adds after that.
data Fate { keeps: Bool = false, adds: Text = "" }

// Returns a fate for the start of the base, and then one for each character.
fn fates_in(base: [Char], version: Str) -> List<Fate> {
  chars = version.char_list()
  var fates: List<Fate> = [Fate {}]
  for change in diff.items(base, chars) {
    match change {
      :same(_, _) => fates.push(Fate { keeps: true })
      :removed(_) => fates.push(Fate {})
      :added(at) => fates[fates.size - 1].adds.push_char(chars[at])
    }
  }

  fates
}
