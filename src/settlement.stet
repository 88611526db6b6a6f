// The places of the corrections that a ruling superseded. When its new wording closes, whatever
// that has in them becomes the agreed text, even what the printer had set already. Anywhere else it
// changes the agreed text as any correction does, so an error that it quotes is still an error.
import json { Json }
import ./adoption { Site }
import ./align { Part }
import ./clauses
import ./correction { Request }
import ./wording { Span }

// One place, in an agreed text and in a proof.
pub data Stretch { agreed: Span, printed: Span }

// The texts are those at the time of the ruling, and the places are in order.
pub type Settlement { pub readonly agreed: Text, places: List<Stretch> }

pub Settlement is Json

pub fn Settlement.new(take agreed: Text, places: [Stretch]) -> Settlement {
  Settlement { agreed, places: apart(places) }
}

// Sorts the places, and joins any that have nothing between them.
fn apart(places: [Stretch]) -> List<Stretch> {
  var found = List<Stretch>()
  for place in places.sorted_by(each => (each.printed.start, each.agreed.start)) {
    var next = place
    while found.last() is some(last) and not last.is_ahead_of(next) {
      next = Stretch {
        agreed: last.agreed.joined(next.agreed),
        printed: last.printed.joined(next.printed),
      }

      _ = found.pop()
    }

    found.push(next)
  }

  found
}

fn Stretch.is_ahead_of(self, other: Stretch) -> Bool {
  gaps = [other.agreed.start - @agreed.end, other.printed.start - @printed.end]
  gaps.all(gap => gap >= 0) and gaps.any(gap => gap > 0)
}

// As much of each place as a request quotes. `text` is the proof, in which its core has this span.
pub fn Settlement.quoted_by(self, request: Request, core: Span, text: Str) -> List<Stretch> {
  quote = request.quote_around(core)
  @places.filter_map(place => {
    Span { start, end } = place.printed
    if not place.printed.overlaps(quote) {
      // A place with nothing in it can be at the very edge.
      is_at_an_end = place.printed.touches(quote) and (start == 0 or end == text.size)
      return if start == end and (is_at_an_end or place.printed.touches(core)) {
        place
      } else {
        none
      }
    }

    if quote.holds(place.printed) { return place }

    printed = try quoted_clauses(place.printed, quote, text)
    if printed == place.printed { return place }

    parts = [text[start..printed.start], printed.of(text), text[printed.end..end]].map(
      each => Part { readings: [each], is_target: not each.is_empty() }
    )
    pieces = align.cut(place.agreed.of(@agreed), parts, :outside)
    own = Span { start: pieces[0].size, end: pieces[0].size + pieces[1].size }
    Stretch { agreed: own.shifted(place.agreed.start), printed }
  })
}

// As much of a place in a proof as a quotation covers. A clause that the quotation cuts through
// goes whole with the characters that tell it from its neighbors, if those are all on one side.
fn quoted_clauses(place: Span, quote: Span, text: Str) -> Span? {
  var start = max(place.start, quote.start), end = min(place.end, quote.end)
  for whole in clauses.with_marks(place.of(text)).map(each => each.shifted(place.start)) {
    if not whole.overlaps(quote) or quote.holds(whole) { continue }

    key = clauses.telling_part(text, whole)
    if quote.holds(key) {
      (start, end) = (min(start, whole.start), max(end, whole.end))
    } else if key.end <= quote.start {
      start = whole.end
    } else if key.start >= quote.end {
      end = whole.start
    }
  }

  if start < end { Span { start, end } } else { none }
}

// The same, with the quoted characters beside each that are as they were agreed. That leaves the
// least to line up.
pub fn Settlement.to_adopt(self, request: Request, core: Span, text: Str) -> List<Stretch> {
  var places = @quoted_by(request, core, text)
  quote = hull(request.quote_around(core), places)
  for at in 0..places.size {
    Stretch { agreed, printed } = places[at]
    (last, next) = (places.get(at - 1), places.get(at + 1))
    before = @agreed[(last?.agreed.end else 0)..agreed.start].common_suffix(
      text[(last?.printed.end else quote.start)..printed.start]
    ).size
    after = @agreed[agreed.end..(next?.agreed.start else @agreed.size)].common_prefix(
      text[printed.end..(next?.printed.start else quote.end)]
    ).size
    places[at] = Stretch {
      agreed: Span { start: agreed.start - before, end: agreed.end + after },
      printed: Span { start: printed.start - before, end: printed.end + after },
    }
  }

  apart(places)
}

// The stretch of a proof that has a span and all these places.
pub fn hull(span: Span, places: [Stretch]) -> Span {
  var whole = span
  for each in places { whole = whole.joined(each.printed) }
  whole
}

// Returns a part of today's agreed text, once the new wording has turned the same part of the proof
// from `from` into `to`. The places' printed spans are in `from`.
pub fn Settlement.made_in(
  self,
  agreed: Str,
  part: Span,
  from: Str,
  to: Str,
  places: [Stretch],
) -> Text {
  printed = cut_at(from, places.map(each => each.printed))
  was = align.cut(
    part.of(agreed),
    parts_for(@likely_pieces(agreed, part, places), printed),
    :inside,
  )
  wanted = changed_pieces(printed, Request { old_wording: from, replacement: to }, was)
  List
    .filled_by(was.size, at => {
      if at % 2 == 1 { copy wanted[at] } else { changed_beside(was[at], printed[at], wanted[at]) }
    })
    .join("")
}

// How that part was cut at the time of the ruling, with what has been replaced outside the places
// since. This says whether characters that the printer dropped were in a place or beside it.
fn Settlement.likely_pieces(self, agreed: Str, part: Span, places: [Stretch]) -> List<Text> {
  var then = wording.carried(part, wording.differences(agreed, @agreed))
  for each in places { then = then.joined(each.agreed) }

  spans = places.map(each => each.agreed.shifted(-then.start))
  var pieces = cut_at(then.of(@agreed), spans)
  for _, run in reverse wording.differences(then.of(@agreed), part.of(agreed)) {
    if run.before.is_empty() or spans.any(span => span.overlaps(run.before)) { continue }
    passed = spans.count(span => span.end <= run.before.start)
    Span { start, end } = run.before.shifted(-(spans.get(passed - 1)?.end else 0))
    pieces[2 * passed].replace_range(start, end, run.after.of(part.of(agreed)))
  }

  pieces
}

// Returns the spans' texts as the odd pieces, and what's around them as the even ones.
fn cut_at(text: Str, spans: [Span]) -> List<Text> {
  var pieces = List<Text>(), start = 0
  for span in spans {
    pieces += [copy text[start..span.start], copy span.of(text)]
    start = span.end
  }

  pieces + [copy text[start..]]
}

fn parts_for(likeliest: [Text], other: [Text]) -> List<Part> {
  List.filled_by(likeliest.size, at => {
    Part { readings: [likeliest[at], other[at]], is_target: at % 2 == 1 }
  })
}

// Takes the pieces of a change's old wording, and returns those of its replacement. Only the ones
// that its core touches are lined up, and those may be put back as they were agreed.
fn changed_pieces(pieces: [Text], change: Request, agreed: [Text]) -> List<Text> {
  var first = 0, last = pieces.size - 1, head = 0, tail = 0
  while head + pieces[first].size < change.lead() {
    (head, first) = (head + pieces[first].size, first + 1)
  }

  while tail + pieces[last].size < change.trail() {
    (tail, last) = (tail + pieces[last].size, last - 1)
  }

  touched = change.replacement[head..change.replacement.size - tail]
  pieces[..first]
    + align.cut(touched, parts_for(pieces, agreed)[first..last + 1], :inside)
    + pieces[last + 1..]
}

fn changed_beside(agreed: Str, from: Str, to: Str) -> Text {
  if from == to { return agreed }
  if agreed == from or agreed == to { return to }

  change = Request { old_wording: from, replacement: to }
  own = Site(change, from[..change.lead()], from[from.size - change.trail()..]).part_of(agreed)
  own.replaced_in(
    agreed,
    adoption.carried_over(change.old_core(), change.new_core(), own.of(agreed)),
  )
}
