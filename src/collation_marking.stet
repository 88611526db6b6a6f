// Giving a correction passages of its own when it's requested, and taking them back when it's set
// aside.
part of collation

// Marks the printed characters that a request would replace.
pub fn Collation.mark(edit self, id: Int, span: Span, request: Request) {
  claim @reads_as(old self)
  claim if not (old self).has_mark(id) and span.end <= @printed_text().size {
    @start_of(id) == span.start and @end_of(id) == span.end
  }

  @note_origin(id, span, request)
  spans = @spans()
  (first, last) = @range_under(span)
  var head = copy @passages[..first], own = List<Passage>(), tail = List<Passage>()
  for at in first..last + 1 {
    invariant agreed_of(head) + agreed_of(own) + agreed_of(tail) == agreed_of(@passages[..at])
    invariant printed_of(head) + printed_of(own) + printed_of(tail) == printed_of(@passages[..at])
    invariant own.size == at - first and (at > last or tail.is_empty())
    invariant every passage in own { passage.marks.has(id) }
    invariant if not @has_mark(id) { lacks(head, id) and lacks(tail, id) }
    invariant if at > first and span.end <= @printed_text().size {
      printed_of(head).size == span.start
    }

    invariant if at > last and span.end <= @printed_text().size {
      printed_of(head).size + printed_of(own).size == span.end
    }

    within = Span {
      start: max(span.start, spans[at].start) - spans[at].start,
      end: min(span.end, spans[at].end) - spans[at].start,
    }

    var (before, inside, after) = @passages[at].split(within, request)
    if at != first {
      inside = before.followed_by(inside)
    } else if not before.is_empty_end(@passages.get(at - 1)) {
      head.push(before)
    }

    if at != last {
      inside = inside.followed_by(after)
    } else if not after.is_empty_end(@passages.get(at + 1)) {
      tail.push(after)
    }

    inside.marks.push(id)
    own.push(inside)
  }

  proof splits_at(@passages, last + 1)
  tail.extend(@passages[last + 1..])
  proof marked_between(head, own, tail, id)
  @passages = head + own + tail
}

fn Collation.note_origin(edit self, id: Int, span: Span, request: Request) {
  claim @passages == old @passages and @owed == old @owed

  whole = Passage { agreed: @agreed(), printed: @printed() }
  same = if span.is_empty() { none } else { @spans().find(span) }
  own = if same is some(at) and not @passages[at].marks.is_empty() {
    @passages[at].agreed[..]
  } else {
    whole.agreed_part(span, request).of(whole.agreed)
  }

  place = Place { id, span, agreed: own }
  if edit @origins.last() is some(origin) and origin.printed == whole.printed {
    origin.places.push(place)
  } else {
    @origins.push(Origin {
      printed: whole.printed,
      places: [place],
      was_agreed: whole.agreed == whole.printed,
    })
  }
}

fn Passage.followed_by(take self, next: Passage) -> Passage {
  @agreed += next.agreed
  @printed += next.printed
  self
}

// If this were kept, it would draw characters away from the rival's passage beside it. But it's
// needed where another correction ends, as it would be there had they come in another order.
fn Passage.is_empty_end(self, beyond: read Passage?) -> Bool {
  not @marks.is_empty()
    and @is_empty()
    and not (beyond is some(next) and next.marks.any(id => not @marks.has(id)))
}

// Returns the first and the last passage that a span reaches into. An empty one between two
// passages goes to the one with fewer marks. If it follows marked wording, it also goes past the
// empty passages there, since that wording may be theirs.
fn Collation.range_under(self, span: Span) -> (Int, Int) {
  claim 0 <= result.0 <= result.1 < @passages.size
  claim if span.end <= @printed_text().size {
    printed_of(@passages[..result.0]).size <= span.start
      and span.end <= printed_of(@passages[..result.1 + 1]).size
  }

  spans = @spans()
  if spans.find_where(other => other.overlaps(span)) is some(first) {
    return (first, spans.find_last_where(other => other.overlaps(span)) else first)
  }

  var beside = List
    .filled_by(spans.size, at => at)
    .filter(at => spans[at].start <= span.start and span.end <= spans[at].end)
  if beside.first() is some(first) and not @passages[first].marks.is_empty() { beside.reverse() }
  at = beside.min_by(at => @passages[at].marks.size) else panic("the span is outside the text")
  (at, at)
}

// Agreed characters that the printer dropped beside the span stay outside it, unless they're what
// is wanted, so that a correction can't hide their loss.
fn Passage.agreed_part(self, span: Span, request: Request) -> Span {
  if @agreed == @printed { return span }

  // A rival for just the same place would replace all of it.
  if not @marks.is_empty() and span.of(@printed) == @printed {
    return Span { start: 0, end: @agreed.size }
  }

  // The span may be only part of the request's core, if a rival has the rest.
  site = Site {
    ..Site(request, @printed[..span.start], @printed[span.end..]),
    from: span.of(@printed),
  }

  site.part_of(@agreed)
}

fn Passage.split(self, span: Span, request: Request) -> (Passage, Passage, Passage) {
  claim result.0.agreed + result.1.agreed + result.2.agreed == @agreed
  claim result.0.printed + result.1.printed + result.2.printed == @printed
  claim result.0.printed.size == span.start and result.1.printed.size == span.end - span.start
  claim result.0.marks == @marks and result.1.marks == @marks and result.2.marks == @marks

  own = @agreed_part(span, request)
  (
    Passage { agreed: @agreed[..own.start], printed: @printed[..span.start], marks: @marks },
    Passage { agreed: own.of(@agreed), printed: span.of(@printed), marks: @marks },
    Passage { agreed: @agreed[own.end..], printed: @printed[span.end..], marks: @marks },
  )
}

pub fn Collation.unmark(edit self, ids: [Int]) {
  claim @reads_as(old self)

  var passages = List<Passage>()
  for at, passage in @passages {
    invariant agreed_of(passages) == agreed_of(@passages[..at])
    invariant printed_of(passages) == printed_of(@passages[..at])

    marks = passage.marks.filter(id => not ids.has(id))
    if edit passages.last() is some(previous) and previous.marks == marks {
      previous.agreed += passage.agreed
      previous.printed += passage.printed
      continue
    }

    if passages.last() is some(previous) and are_separate_runs(previous.marks, marks) {
      passages.push(Passage { agreed: "", printed: "" })
    }

    passages.push(Passage { ..copy passage, marks })
  }

  @passages = passages
  for edit origin in @origins { origin.places.retain(place => not ids.has(place.id)) }
  @origins.retain(origin => not origin.places.is_empty())
}

fn are_separate_runs(marks: [Int], next: [Int]) -> Bool {
  not marks.is_empty() and not next.is_empty() and not marks.any(id => next.has(id))
}
