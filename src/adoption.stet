// Which characters of the agreed text are a correction's, and what it makes of them when it closes.
// That's only a question where the agreed text isn't what the correction was requested against: the
// printer had made an error there, or an editor has accepted a change since.
import ./align { Part, Strays }
import ./correction { Request }
import ./doubling
import ./wording { Span }

// A correction replaces `from` with `to`, where `before` and `after` were printed on each side.
pub data Site {
  before: Text,
  from: Text,
  to: Text,
  after: Text,
  quotes_before: Bool = true,  // If so it goes ahead of any characters that aren't printed there.
  quotes_after: Bool = true,
}

pub fn Site.new(request: Request, before: Str, after: Str) -> Site {
  Site {
    before,
    from: request.old_core(),
    to: request.new_core(),
    after,
    quotes_before: request.lead() > 0,
    quotes_after: request.trail() > 0,
  }
}

// Returns the correction's part of the agreed text when it's requested.
pub fn Site.part_of(self, text: Str) -> Span {
  site = doubling.undoubled(self, text)
  own = site.piece_of(text, [site.from], :outside)
  site.restored_in(text, rather_than: own) else site.widened(text, own)
}

// Returns its part after it has waited, which was `earlier` before. Whatever an editor has accepted
// in place of that is its part too, but not a rival's addition beside it.
pub fn Site.part_after_waiting(self, text: Str, earlier: Str) -> Span {
  own = @piece_of(text, [earlier, @from], :outside)
  if @restored_in(text, rather_than: own) is some(restored) { return restored }

  reach = @reach(text, own)
  loose = reach.loose.of(text)
  is_replaced = not loose.contains(@from) and (earlier.is_empty() or not loose.contains(earlier))
  if is_replaced and not reach.is_beside_misprint { reach.loose } else { @gathered(text, reach) }
}

// Wording that the printer moved can be lined up in either of its places. This returns where the
// agreed text already reads as the correction would leave it, if its surroundings fit better there.
fn Site.restored_in(self, text: Str, rather_than: Span) -> Span? {
  own = @piece_of(text, [@to], :inside)
  is_exact = own.of(text) == @to and @reach(text, own).loose == own
  if is_exact and @fit(text, own) > @fit(text, rather_than) { own } else { none }
}

// How many bytes right beside a span are as they were printed beside the correction.
fn Site.fit(self, text: Str, own: Span) -> Int {
  text[..own.start].common_suffix(@before).size + text[own.end..].common_prefix(@after).size
}

fn Site.piece_of(self, text: Str, take readings: List<Text>, strays: Strays) -> Span {
  parts = [
    Part { readings: [@before], is_target: false },
    Part { readings, is_target: true },
    Part { readings: [@after], is_target: false },
  ]

  pieces = align.cut(text, parts, strays)
  Span { start: pieces[0].size, end: text.size - pieces[2].size }
}

// `loose` is `own` with the agreed characters right beside it that aren't printed.
data Reach { own: Span, loose: Span, is_beside_misprint: Bool }

fn Site.reach(self, text: Str, own: Span) -> Reach {
  left = wording.difference_at_end(text[..own.start], @before)
  right = wording.difference_at_start(text[own.end..], @after)
  Reach {
    own,
    loose: Span { start: left.before.start, end: own.end + right.before.end },
    is_beside_misprint: not (left.after.is_empty() and right.after.is_empty()),
  }
}

// A correction writes over what the printer dropped beside it only if it has a character for each.
fn Site.widened(self, text: Str, own: Span) -> Span {
  reach = @reach(text, own)
  fits = reach.loose.of(text).char_count() <= @to.char_count()
  if fits and not reach.is_beside_misprint { reach.loose } else { @gathered(text, reach) }
}

// Takes in the loose characters that the correction puts in, so that closing it doesn't add those
// again.
fn Site.gathered(self, text: Str, reach: Reach) -> Span {
  Reach { own, loose, is_beside_misprint } = reach
  shared = @wording_in(loose.of(text), own.of(text).char_count()) else {
    if not own.is_empty() or is_beside_misprint { return own }
    at = if @quotes_before { loose.start } else { loose.end }
    return Span { start: at, end: at }
  }

  wanted = Span { start: loose.start + shared.start, end: loose.start + shared.end }
  has_old_wording = wording.shared_span(own.of(text), @from) is not none
  if has_old_wording or own.overlaps(wanted) { own.joined(wanted) } else { wanted }
}

// Where a stretch of the agreed text has the new wording, or some of it. Two unrelated clauses can
// share a full stop, so that has to be at least half of the wording, or half of what isn't taken
// yet.
fn Site.wording_in(self, stretch: Str, taken: Int) -> Span? {
  lacking = wording.differences(stretch, @to).sum(run => run.after.of(@to).char_count())
  size = @to.char_count()
  if 2 * (size - lacking) < min(size, stretch.char_count() - taken) { return none }
  wording.shared_span(stretch, @to)
}

// Returns `text`, which resembles `from`, with the edits that turn `from` into `to`. Those two
// differ at both ends.
pub fn carried_over(from: Str, to: Str, text: Str) -> Text {
  if text == from or text == to { return to }

  whole = doubling.undoubled(Site { before: "", from, to, after: "" }, text)
  sites = sites_in(whole.from, whole.to)
  var parts = List<Part>()
  for at, site in sites {
    if at > 0 {
      parts.push(Part { readings: [site.before], is_target: false })
    }

    parts.push(Part { readings: [site.from], is_target: true })
  }

  pieces = align.cut(text, parts, :outside)
  var made = "", rest = ""
  for at, site in sites {
    own = Span { start: rest.size, end: rest.size + pieces[2 * at].size }
    near = "{rest}{pieces[2 * at]}{pieces.get(2 * at + 1) else ""}"
    span = site.widened(near, own)
    made += "{near[..span.start]}{site.made_in(span.of(near))}"
    rest = near[span.end..]
  }

  made + rest
}

// Returns each run in which two wordings differ, with what they share on each side of it.
fn sites_in(from: Str, to: Str) -> List<Site> {
  runs = wording.differences(from, to)
  List.filled_by(runs.size, at => {
    Span { start, end } = runs[at].before
    Site {
      before: from[(runs.get(at - 1)?.before.end else 0)..start],
      from: from[start..end],
      to: runs[at].after.of(to),
      after: from[end..(runs.get(at + 1)?.before.start else from.size)],
    }
  })
}

// A correction that puts back only some of what the printer dropped leaves the rest to be reported.
fn Site.made_in(self, piece: Str) -> Text {
  has_more = piece.char_count() > @from.char_count()
  if not has_more or wording.shared_span(piece, @to) is none { return @to }

  removed = Set.of(@from.char_list())
  var text = copy @to
  for _, run in reverse wording.differences(piece, @to) {
    if not run.after.is_empty() { continue }
    dropped = run.before.of(piece).char_list().filter(char => not removed.has(char))
    text.insert(run.after.start, Text.from_chars(dropped))
  }

  text
}
