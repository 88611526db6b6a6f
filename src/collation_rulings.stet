// Where the corrections that a ruling names are.
part of collation

// ## Corrections that are kept

pub fn Collation.in_order(self, corrections: [Correction]) -> List<Correction> {
  corrections.sorted_by(each => {
    @passages.find_where(passage => passage.marks.has(each.id)) else panic("it was never marked")
  })
}

// Where two corrections' cores were, if they were requested in the same text.
pub fn Collation.spans_as_requested(self, id: Int, other: Int) -> (Span, Span)? {
  (origin, place) = try @origin_of(id)
  (other_origin, other_place) = try @origin_of(other)
  if origin.printed == other_origin.printed { (place.span, other_place.span) } else { none }
}

// Takes corrections that share no passage, in order, and returns where each is in the latest proof.
// Their passages can't say, since a proof is cut without looking for wording that waits.
pub fn Collation.spans_apart(self, named: [Correction]) -> List<Span> {
  var parts = List<Part>(), rest = @passages[..]
  for at, each in named {
    first = rest.find_where(passage => passage.marks.has(each.id)) else panic("they're in order")
    last = rest.find_last_where(passage => passage.marks.has(each.id)) else panic("there's a first")
    parts.push(@gap(rest[..first], named.get(at - 1)?.id, each.id))
    var readings: List<Text> = [each.request.old_core(), each.request.new_core()]
    if printed_in(rest[first..last + 1]) == readings[1] { readings.reverse() }
    parts.push(Part { readings, is_target: true })
    rest = rest[last + 1..]
  }

  parts.push(@gap(rest, named.last()?.id, none))
  pieces = align.cut(@printed(), parts, :inside)
  List.filled_by(named.size, at => {
    if named[at].status == :done { return @span_of(named[at].id) }
    Span { start: start_among(pieces, 2 * at + 1), end: start_among(pieces, 2 * at + 2) }
  })
}

// Takes the passages between two corrections, or between one and an end of the entry.
fn Collation.gap(self, passages: [Passage], after: Int?, before: Int?) -> Part {
  var readings: List<Text> = [agreed_in(passages), printed_in(passages)]
  if @gap_as_requested(after, before) is some(text) { readings.insert(0, text) }
  Part { readings, is_target: false }
}

fn Collation.gap_as_requested(self, after: Int?, before: Int?) -> Text? {
  (origin, place) = try @origin_of(try (after else before))
  if after is none { return origin.printed[..place.span.start] }

  next = before else return origin.printed[place.span.end..]
  (a, b) = try @spans_as_requested(place.id, next)
  origin.printed[a.end..b.start]
}

// Gives a freed correction just this span of the latest proof.
pub fn Collation.move_to(edit self, id: Int, span: Span) {
  claim @reads_as(old self)

  if @span_of(id) == span { return }

  pieces = @passages.map(each => copy each.printed)
  proof printed_as_pieces(@passages, pieces)
  @set_printed(0, with_piece_at(pieces, @own_passage(id), span))
  @realign_if_equal()
}
