// Where the corrections that a ruling names are.
part of collation

// ## Corrections that are kept

pub fn Collation.in_order(self, corrections: [Correction]) -> List<Correction> {
  corrections.sorted_by(each => @first_passage(each.id))
}

// Where two corrections' cores were, if they were requested in the same text.
pub fn Collation.spans_as_requested(self, id: Int, other: Int) -> (Span, Span)? {
  (origin, place) = try @origin_of(id)
  (other_origin, other_place) = try @origin_of(other)
  if origin.printed == other_origin.printed { (place.span, other_place.span) } else { none }
}

// Takes two corrections with nothing between them. Returns whether the later request is an addition
// in the other's place, and not one beside its characters.
pub fn Collation.was_added_in_place(self, first: Correction, second: Correction) -> Bool {
  (earlier, later) = if first.id < second.id { (first, second) } else { (second, first) }
  if not later.request.old_core().is_empty() { return false }

  (origin, place) = @origin_of(later.id) else return earlier.request.old_core().is_empty()
  (before, after) = (origin.printed[..place.span.start], origin.printed[place.span.end..])
  not [earlier.request.old_core(), earlier.request.new_core()].any(core => {
    not core.is_empty()
      and if later == second { before.ends_with(core) } else { after.starts_with(core) }
  })
}

// Takes corrections that share no passage, in order, and returns where each is in the latest proof.
// Their passages can't say, since a proof is cut without looking for wording that waits.
pub fn Collation.spans_apart(self, named: [Correction]) -> List<Span> {
  var parts = List<Part>(), start = 0
  for at, each in named {
    (first, last) = (@first_passage(each.id), @last_passage(each.id))
    parts.push(@gap(@passages[start..first], named.get(at - 1)?.id, each.id))
    var readings: List<Text> = [each.request.old_core(), each.request.new_core()]
    if printed_in(@passages[first..last + 1]) == readings[1] { readings.reverse() }
    parts.push(Part { readings, is_target: true })
    start = last + 1
  }

  parts.push(@gap(@passages[start..], named.last()?.id, none))
  pieces = align.cut(@printed(), parts, :inside)
  List.filled_by(named.size, at => {
    if named[at].status == :done { return @span_of(named[at].id) }
    Span { start: start_among(pieces, 2 * at + 1), end: start_among(pieces, 2 * at + 2) }
  })
}

// Takes the passages between two corrections, or between one and an end of the entry.
fn Collation.gap(self, passages: [Passage], after: Int?, before: Int?) -> Part {
  var readings: List<Text> = [agreed_in(passages), printed_in(passages)]
  if @gap_as_requested(after, before) is some(text) { readings.insert(0, text) }
  Part { readings, is_target: false }
}

fn Collation.gap_as_requested(self, after: Int?, before: Int?) -> Text? {
  (origin, place) = try @origin_of(try (after else before))
  if after is none { return origin.printed[..place.span.start] }

  next = before else return origin.printed[place.span.end..]
  (a, b) = try @spans_as_requested(place.id, next)
  origin.printed[a.end..b.start]
}

// Gives a freed correction just this span of the latest proof.
pub fn Collation.move_to(edit self, id: Int, span: Span) {
  claim @reads_as(old self)

  if @span_of(id) == span { return }

  pieces = @passages.map(each => copy each.printed)
  proof printed_as_pieces(@passages, pieces)
  @set_printed(0, with_piece_at(pieces, @own_passage(id), span))
  @realign_if_equal()
}

// ## Corrections that give way to new wording

pub fn Collation.places_of(self, named: [Correction]) -> Settlement {
  (agreed, printed) = (@agreed(), @printed())
  places = named.flat_map(each => {
    place = without_misprint(@place_of(each, agreed, printed), named, agreed, printed)
    [overhang.place_moved_back(place, agreed, printed)] + @inherited_from(each)
  })

  Settlement(agreed, places)
}

fn Collation.place_of(self, own: Correction, agreed: Str, printed: Str) -> Stretch {
  // What's printed in a rival addition's passage is in this one's place too.
  var ids = Set.of([own.id])
  if @origin_of(own.id) is some((origin, place)) {
    ids.extend(origin.places.filter(other => other.span == place.span).map(other => other.id))
  }

  first = @passages.find_where(each => each.marks.any(id => ids.has(id))) else panic("it has one")
  last = @passages.find_last_where(each => each.marks.any(id => ids.has(id))) else first
  (before, through) = (@passages[..first], @passages[..last + 1])
  var place = Stretch {
    agreed: Span { start: agreed_in(before).size, end: agreed_in(through).size },
    printed: Span { start: printed_in(before).size, end: printed_in(through).size },
  }

  // A misprint beside wording that waits can draw it out of its passage.
  wanted = own.request.new_core()
  if own.status == :waiting and not agreed.contains(wanted) {
    spans = wording.places(printed, wanted).map(start => Span { start, end: start + wanted.size })
    if spans is [span] and span.touches(place.printed) {
      place.printed = place.printed.joined(span)
    }
  }

  place
}

// Where a place gets shorter, a misprint right beside it is as few edits if it's taken to be
// inside. It's outside if the place then reads as one of the corrections has it.
fn without_misprint(place: Stretch, named: [Correction], agreed: Str, printed: Str) -> Stretch {
  Span { start, end } = place.printed
  set = place.printed.of(printed)
  if set.is_empty() or named.any(each => each.request.is_core(set)) { return place }

  var readings = List<Span>()
  before = agreed[..place.agreed.start].char_list().last_items(2).reversed()
  if seems_dropped(before, printed[..start].char_list().last()) {
    readings.push(Span { start: start + set.first_chars(1).size, end })
  }

  after = agreed[place.agreed.end..].first_chars(2).char_list()
  if seems_dropped(after, printed[end..].first_chars(1).char_list().first()) {
    readings.push(Span { start, end: start + set.first_chars(set.char_count() - 1).size })
  }

  exact = readings.first_where(span => named.any(each => each.request.is_core(span.of(printed))))
  Stretch { ..place, printed: exact else place.printed }
}

// Takes the agreed characters beside a place, nearest first, and the one that's printed there.
fn seems_dropped(agreed: [Char], printed: Char?) -> Bool {
  not agreed.is_empty() and agreed.first() != printed and agreed.get(1) == printed
}

// A correction that an earlier ruling made also stands for the places that it was to settle.
fn Collation.inherited_from(self, own: Correction) -> List<Stretch> {
  (origin, place) = @origin_of(own.id) else return []
  earlier = place.to_settle else return []
  in_agreed = wording.differences(earlier.agreed, @agreed())
  in_printed = wording.differences(origin.printed, @printed())
  earlier.quoted_by(own.request, place.span, origin.printed).map(each => Stretch {
    agreed: wording.carried(each.agreed, in_agreed),
    printed: wording.carried(each.printed, in_printed),
  })
}

// Gives a correction that has just been marked the places that it's to settle when it closes.
pub fn Collation.note_places(edit self, id: Int, places: Settlement) {
  claim @passages == old @passages and @owed == old @owed

  @change_place(id, place => place.to_settle = copy places)
}

fn Collation.change_place(edit self, id: Int, change: fn(edit Place)) {
  claim @passages == old @passages and @owed == old @owed

  for edit origin in @origins {
    if edit origin.places.first_where(each => each.id == id) is some(place) { change(edit place) }
  }
}

pub fn Collation.has_places_to_settle(self, id: Int) -> Bool {
  @origin_of(id) is some((_, place)) and place.to_settle is not none
}

// Takes corrections that have just closed, those of them that have places to settle, and the
// intended text with them all made.
fn Collation.close_with_rulings(
  edit self,
  closed: [Correction],
  settling: [Correction],
  owed: Str?,
) {
  claim @printed_text() == (old self).printed_text() and @is_cut_as(old self)

  agreed_before = @agreed()
  deletes_a_misprint = settling.any(each => @deletes_only_a_misprint(each))
  for each in closed {
    if not @settle(each) { @adopt_all([each]) }
  }

  // The intended text gains what a ruling took in, but what the printer lost is still owed.
  text = owed else return
  is_as_owed = deletes_a_misprint or text == @printed()
  @set_owed(if is_as_owed { text } else { wording.merged(agreed_before, text, @agreed()) })
}

// Makes a ruling's new wording part of the agreed text, in the passages that it quotes. Returns
// false for any other correction, and for one that quotes none of its places.
fn Collation.settle(edit self, closed: Correction) -> Bool {
  claim @printed_text() == (old self).printed_text() and @is_cut_as(old self)

  (origin, place) = @origin_of(closed.id) else return false
  earlier = copy (place.to_settle else return false)
  (request, now) = (closed.request, @span_of(closed.id))
  places = earlier.to_adopt(request, place.span, origin.printed)

  // A place can reach a little past the quotation, as far as this proof still has it.
  (then, text) = (place.span, @printed())
  whole = settlement.hull(request.quote_around(then), places)
  lead = text[..now.start].common_suffix(origin.printed[whole.start..then.start]).size
  trail = text[now.end..].common_prefix(origin.printed[then.end..whole.end]).size
  @change_place(closed.id, each => each.to_settle = none)
  if places.is_empty() { return false }

  (start, end) = @quoted_range(closed.id, Span { start: now.start - lead, end: now.end + trail })
  (own, quoted) = (@own_passage(closed.id), @passages[start..end])
  core = now.shifted(-printed_in(@passages[..start]).size)
  printed = printed_in(quoted)
  agreed = earlier.made_in(
    @agreed(),
    part: Span { start: 0, end: agreed_in(quoted).size }.shifted(
      agreed_in(@passages[..start]).size
    ),
    from: core.replaced_in(printed, request.old_core()),
    to: printed,
    places: places.map(each => {
      kept = Span {
        start: max(each.printed.start, then.start - lead),
        end: min(each.printed.end, then.end + trail),
      }

      Stretch { ..each, printed: kept.shifted(core.start - then.start) }
    }),
  )

  parts = quoted.map(each => {
    Part { readings: [each.printed, each.agreed], is_target: not each.marks.is_empty() }
  })

  for at, piece in align.cut(agreed, parts, :outside) { @passages[start + at].agreed = piece }
  made = copy @passages[own].agreed
  @change_place(closed.id, each => each.settled_as = copy made)
  @realign_if_equal()
  true
}

// The range of passages under a correction's quotation, with any unmarked one right at the edge.
fn Collation.quoted_range(self, id: Int, quote: Span) -> (Int, Int) {
  (own, spans) = (@own_passage(id), @spans())
  var start = own, end = own + 1
  while start > 0 and spans[start].start > quote.start { start -= 1 }
  while end < spans.size and spans[end].start < quote.end { end += 1 }
  if start > 0 and spans[start].start == quote.start and @passages[start - 1].marks.is_empty() {
    start -= 1
  }

  if end < spans.size and spans[end].start == quote.end and @passages[end].marks.is_empty() {
    end += 1
  }

  (start, end)
}
