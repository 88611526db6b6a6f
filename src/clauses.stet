// The names and clauses of an entry, which are what stands between its punctuation marks and
// spaces. Brothers' names usually begin alike, so comparing characters can't tell where one ends.
import unicode
import ./wording { Span }

fn is_mark(char: Char) -> Bool {
  char.is_space() or unicode.category(char).label.starts_with("P")
}

// The text up to its first mark.
pub fn first(text: Str) -> Str {
  var size = 0
  for char in text.chars {
    if is_mark(char) { break }
    size += char.utf8_size()
  }

  text[..size]
}

// The text after its last mark.
pub fn last(text: Str) -> Str {
  var rest = text, size = 0
  while rest.next_back() is some(char) and not is_mark(char) { size += char.utf8_size() }
  text[text.size - size..]
}

// A span, with the rest of the clauses that it starts and ends in.
pub fn around(text: Str, span: Span) -> Span {
  Span {
    start: span.start - last(text[..span.start]).size,
    end: span.end + first(text[span.end..]).size,
  }
}

// Whether it has both a mark and something else.
pub fn has_one(text: Str) -> Bool { first(text) != text and not spans(text).is_empty() }

// Whether a span has one clause or more, and cuts through none.
pub fn are_whole(text: Str, span: Span) -> Bool {
  inside = spans(text).filter(each => each.overlaps(span))
  not span.is_empty() and not inside.is_empty() and inside.all(each => span.holds(each))
}

pub fn spans(text: Str) -> List<Span> {
  var found = List<Span>(), start = 0
  while text.bytes.decode_char(start) is some((_, size)) {
    clause = first(text[start..])
    if not clause.is_empty() { found.push(Span { start, end: start + clause.size }) }
    start += max(clause.size, size)
  }

  found
}

pub fn split(text: Str) -> List<Text> { spans(text).map(span => copy span.of(text)) }

// Cuts some wording into its clauses, each with the marks after it. If it starts with a mark and
// doesn't end with one, each has those before it instead.
pub fn with_marks(text: Str) -> List<Span> {
  all = spans(text)
  if all.size < 2 { return [Span { start: 0, end: text.size }] }

  has_marks_first = first(text).is_empty() and not last(text).is_empty()
  cuts = [0]
    + List.filled_by(all.size - 1, at => if has_marks_first {
      all[at].end
    } else {
      all[at + 1].start
    })
    + [text.size]
  List.filled_by(all.size, at => Span { start: cuts[at], end: cuts[at + 1] })
}

// Takes one clause of a text with its marks. Returns it without those, and without the beginning
// and the end that it shares with the wording on either side, unless that's all of it.
pub fn telling_part(text: Str, whole: Span) -> Span {
  [found] = spans(whole.of(text)) else return whole
  own = found.shifted(whole.start)
  clause = own.of(text)
  sides = split(text[..own.start]).last_items(1) + split(text[own.end..]).first_items(1)
  head = sides.map(each => each.common_prefix(clause).size).max() else 0
  tail = sides.map(each => each.common_suffix(clause).size).max() else 0
  if head + tail < clause.size {
    Span { start: own.start + head, end: own.end - tail }
  } else {
    own
  }
}

// Returns the place of some added wording. It could as well be added wherever that gives the same
// text. If it has a mark, and that reaches one, its place is the whole gap between two clauses.
pub fn gap_for(added: Str, text: Str, at: Size) -> Span {
  made = "{text[..at]}{added}{text[at..]}"
  range = Span {
    start: text.size - text.common_suffix(made).size,
    end: text.common_prefix(made).size,
  }

  if first(added) == added { return range }

  var gaps = List<Span>(), start = 0
  for clause in spans(text) + [Span { start: text.size, end: text.size }] {
    gap = Span { start, end: clause.start }
    if gap.touches(range) and not gap.is_empty() { gaps.push(gap) }
    start = clause.end
  }

  if gaps.is_empty() { range } else { gaps[0].joined(gaps[gaps.size - 1]) }
}
